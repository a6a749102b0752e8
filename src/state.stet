// The stored data, and the rules that every change to it follows.
import error
import server/saved_state { Tx }
import server/store
import ./color { ColorTable }
import ./design { Change }

// A contributor's role is 0.
pub const designer_role = 1

pub type Title = Text where 1 <= it.size <= 500
pub type Revision = Int where it >= 1

// `author` is a member's id. The change is Frozen so that listing drafts doesn't copy it.
pub data Draft { author: Text, title: Title, revision: Revision, change: Frozen<Change> }

pub fn Draft.expect_revision(self, seen: Int) {
  if seen != @revision {
    fail error.conflict("The draft is now at revision {@revision}.", code: "draft_changed")
  }
}

data DraftIndexes { author: store.Index<Text> }

DraftIndexes is store.Indexes<Text, Draft> {
  fn add_keys(edit self, _id: Text, draft: Draft) { @author.add(draft.author) }
}

pub type State {
  pub drafts: store.Table<Text, Draft, store.InMemory, DraftIndexes> = store.Table(),
  // By release number and theme.
  pub readonly tables: store.Table<(Int, Text), ColorTable> = store.Table(),
}

pub State is store.Tables

pub const database = saved_state.Database<State>.new()

pub State is saved_state.Stored {
  keeps_members = true

  fn rules(before: State, after: State, edit tx: Tx) {
    State { drafts, tables } = after  // A new table won't compile until it's listed here.

    tx.guard_rule("a release never changes", tables.all_old_rows(before.tables, _ => false))

    is_designer = tx.role >= designer_role
    own_drafts = is_designer
      or (drafts.all_old_rows(before.drafts, draft => draft.author == tx.user_id)
        and drafts.all_new_values(before.drafts, draft => draft.author, id => id == tx.user_id))
    kept_own_drafts = tx.keeps_rule("a contributor changes only their own drafts", own_drafts)
    proved require kept_own_drafts

    colors_only = is_designer
      or drafts.all_changes(before.drafts, (_, _, new) => new?.change.sets_standards() != true)
    kept_colors_only =
      tx.keeps_rule("only the designer drafts a change to a check or a vision", colors_only)
    proved require kept_colors_only

    revised = drafts.all_changes(before.drafts, (_, old_draft, new_draft) => {
      match (old_draft, new_draft) {
        (some(earlier), some(later)) => later.revision > earlier.revision or later == earlier
        else => true
      }
    })

    kept_revised = tx.keeps_rule("an edited draft has a new revision", revised)
    proved require kept_revised

    within_quota = drafts.all_new_values(
      before.drafts,
      draft => draft.author,
      id => { drafts.count_by(it => it.author, id) <= 100 },
    )
    tx.guard_rule("nobody has over 100 drafts", within_quota, message: "You have too many drafts.")
  }
}
