// The stored data, and the rules that every change to it follows.
import error
import json { Json }
import server/saved_state { Tx }
import server/store
import ./color { ColorTable }
import ./design { Change, Design }
import ./family { Tables }
import ./review { Approved, Review, is_approved }

// A contributor's role is 0. This is the first designer's, and each later one's is higher.
pub const designer_role = 1

pub type Title = Text where 1 <= it.size <= 500
pub type Revision = Int where it >= 1

// `author` is a member's id. The change is Frozen so that copying a draft doesn't copy it.
pub data Draft { author: Text, title: Title, revision: Revision, change: Frozen<Change> }

pub fn Draft.expect_revision(self, seen: Int) {
  if seen != @revision {
    fail error.conflict("The draft is now at revision {@revision}.", code: "draft_changed")
  }
}

data DraftIndexes { author: store.Index<Text> }

DraftIndexes is store.Indexes<Text, Draft> {
  fn add_keys(edit self, _id: Text, draft: Draft) { @author.add(draft.author) }
}

pub data Release { title: Title, author_name: Text?, released_at: Moment, design: Frozen<Design> }

// What the designer looked at: one revision of a draft, on top of one release.
pub data Reviewed is Json { draft: Text, revision: Revision, based_on: Size }

// Only `add_release` adds to the readonly tables. They're all on disk, since releases are kept for
// good and one row may take megabytes.
pub type State {
  pub drafts: store.Table<Text, Draft, store.OnDisk, DraftIndexes> = store.Table(),
  // By their numbers, which count from 1.
  pub readonly releases: store.Table<Int, Release, store.OnDisk> = store.Table(),
  // By release number and theme.
  pub readonly tables: store.Table<(Int, Text), ColorTable, store.OnDisk> = store.Table(),
}

pub State is store.Tables

pub const database = saved_state.Database<State>.new()

// The latest release's number, or 0 before the first.
pub fn State.latest(self) -> Int {
  claim result == @last_number()

  @releases.size()
}

pub fn State.theme_names(self, number: Int) -> List<Text> {
  claim every theme: Text {
    result.has(theme) == (@tables.row((number, theme)) is not none)
  }

  claim every i in 1..result.size { result[i - 1] < result[i] }

  @tables.keys_in(:under(number)).map(key => key.1)
}

fn State.tables_of(self, number: Int) -> Tables {
  claim every theme: Text { identical(result.get(theme), @tables.row((number, theme))) }

  Map.of(@theme_names(number), theme => {
    (theme, @tables.get((number, theme)) else panic("each theme that's listed has a table"))
  })
}

pub fn State.latest_tables(self) -> Tables {
  claim every theme: Text { identical(result.get(theme), @last_table(theme)) }

  // Without this, a claim about `last_table` takes a long search.
  claim 0 <= @last_number() <= Int.max_value()

  @tables_of(@latest())
}

pub fn State.design(self) -> Design {
  claim identical(some(result), @last_design())

  if @latest() == 0 { return Design {} }
  (@releases.get(@latest()) else panic("releases are numbered with no gaps")).design
}

// A claim can't read the disk, so it says these in place of `latest`, `latest_tables` and `design`.
spec fn State.last_number(self) -> Int { @releases.count_in(:all) }

pub spec fn State.last_table(self, theme: Text) -> ColorTable? {
  @tables.row((@last_number(), theme))
}

spec fn State.last_design(self) -> Design? {
  if @last_number() == 0 { Design {} } else { (try @releases.row(@last_number())).design }
}

// Reviews the latest release, as it would be with this change.
pub fn State.review(self, change: Change) -> Review { Review.of(@design().changed_by(change)) }

// Fails if the draft or the family is no longer what the designer looked at.
pub fn State.reviewed_draft(self, reviewed: Reviewed) -> Draft {
  draft = error.found(@drafts.get(reviewed.draft))
  draft.expect_revision(reviewed.revision)
  @expect_latest(reviewed.based_on)
  draft
}

fn State.expect_latest(self, seen: Int) {
  if seen != @latest() {
    fail error.conflict("The latest release is now {@latest()}.", code: "family_changed")
  }
}

// The latest release with the reviewed draft applied. Fails as `reviewed_draft` does.
pub fn State.drafted_design(self, reviewed: Reviewed) -> Design {
  draft = @reviewed_draft(reviewed)
  @design().changed_by(draft.change)
}

// Makes the next release, and closes its draft.
pub fn State.publish(edit self, tx: Tx, reviewed: Reviewed, approved: Approved) -> Release {
  // The design that's saved is the approved one, which the named draft makes of the named release.
  claim if succeeds {
    (old @drafts).row(reviewed.draft) is some(draft)
      and draft.revision == reviewed.revision
      and reviewed.based_on == old @last_number()
      and (old self).last_design() is some(design)
      and approved.review.design == design.changed_by(draft.change)
  }

  claim if succeeds {
    @last_number() == reviewed.based_on + 1
      and identical(@last_design(), some(approved.review.design))
      and @releases.differs_only_at(old @releases, @last_number())
      and @drafts.row(reviewed.draft) is none
      and @drafts.differs_only_at(old @drafts, reviewed.draft)
  }

  // Its tables are saved, and no others.
  claim if succeeds {
    every key: (Int, Text) {
      if key.0 == @last_number() and approved.review.tables.get(key.1) is some(table) {
        identical(@tables.row(key), some(table))
      } else {
        identical(@tables.row(key), (old @tables).row(key))
      }
    }
  }

  claim if succeeds and (old self).is_valid() { @is_valid() }
  claim if succeeds { @publishes_draft_of(old self) }

  draft = @reviewed_draft(reviewed)

  // The approval was made before this write, so no proof can tell what it was made from.
  if approved.review.design != @design().changed_by(draft.change) {
    panic("the approval is for this draft, on top of the latest release")
  }

  release = @add_release(tx, draft.title, draft.author, approved)
  @drafts.remove(reviewed.draft)
  release
}

// The latest release's checks and visions, with the themes of this one. Fails if there's no such
// release, or if the latest is no longer the one that the designer saw.
pub fn State.restored_design(self, number: Int, based_on: Int) -> Design {
  earlier = error.found(@releases.get(number))
  @expect_latest(based_on)
  Design { ..@design(), themes: earlier.design.themes }
}

// Makes the next release from the themes of an earlier one. They need a new approval, since the
// checks and visions may have changed.
pub fn State.restore(edit self, tx: Tx, number: Int, based_on: Int, approved: Approved) -> Release {
  claim if succeeds { based_on == old @last_number() }
  claim if succeeds and (old self).is_valid() { @is_valid() and @is_restore_of(old self, number) }
  claim identical(@drafts, old @drafts)

  if approved.review.design != @restored_design(number, based_on) {
    panic("the approval is for these themes, with the latest checks and visions")
  }

  // The saved tables may have been worked out by another version of the program.
  if approved.review.tables != @tables_of(number) { panic("the same themes make the same tables") }

  @add_release(tx, "Back to release {number}", tx.user_id, approved)
}

// `author` is a member's id.
fn State.add_release(edit self, tx: Tx, title: Title, author: Str, approved: Approved) -> Release {
  claim if succeeds and (old self).is_valid() {
    every theme: Text {
      identical(@last_table(theme), approved.review.tables.get(theme))
    }
  }

  number = @latest() + 1
  release = Release {
    title,
    author_name: tx.members.get(author)?.name,
    released_at: tx.now,
    design: Frozen.of(approved.review.design),
  }

  @releases.insert(number, release)
  for theme, table in approved.review.tables {
    invariant every key: (Int, Text) {
      if key.0 == number
          and not _rest.has(key.1)
          and approved.review.tables.get(key.1) is some(it) {
        identical(@tables.row(key), some(it))
      } else {
        identical(@tables.row(key), (old @tables).row(key))
      }
    }

    @tables.insert((number, theme), table)
  }

  prove if (old self).is_valid() { has_tables_of(release.design, number, @tables) }
  release
}

pub State is saved_state.Stored {
  keeps_members = true

  fn rules(before: State, after: State, edit tx: Tx) {
    // A new table won't compile until it's listed here.
    State { drafts: _, releases: _, tables: _ } = after

    fixed = tx.keeps_rule("a release never changes", releases_stay_fixed(before, after))
    proved require fixed

    is_designer = tx.role >= designer_role
    by_designer =
      tx.keeps_rule("only the designer releases", is_designer or releases_nothing(before, after))
    proved require by_designer

    own_drafts = tx.keeps_rule(
      "a contributor changes only their own drafts",
      is_designer or changes_only_drafts_of(tx.user_id, before, after),
    )
    proved require own_drafts

    same_standards = tx.keeps_rule(
      "only the designer adds, alters or drops a draft's checks or visions",
      is_designer or drafts_keep_their_standards(before, after),
    )
    proved require same_standards

    revised =
      tx.keeps_rule("an edited draft has a new revision", edits_raise_revisions(before, after))
    proved require revised

    // These are proved for every route, and never run, since they'd review every release again.
    if not tx.skips_proof {
      proved require if before.is_valid() { after.is_valid() }
      proved require if before.is_valid() { after.only_publishes_or_restores(before) }
    }

    tx.guard_rule(
      "nobody has over 100 drafts",
      authors_stay_within_quota(before, after),
      message: "You have too many drafts.",
    )
  }
}

// The rules below say again what the routes check, on purpose, so they mustn't call access.stet.

// This also keeps a theme from being added to an earlier release. It's inline because the prover
// finds no proof of it otherwise.
inline fn releases_stay_fixed(before: State, after: State) -> Bool {
  after.releases.all_old_rows(before.releases, _ => false)
    and after.tables.all_changes(before.tables, ((number, _), earlier, _) => {
      earlier is none and not before.releases.has(number) and after.releases.has(number)
    })
}

fn releases_nothing(before: State, after: State) -> Bool {
  after.releases.all_changes(before.releases, (_, _, _) => false)
}

fn changes_only_drafts_of(author: Str, before: State, after: State) -> Bool {
  after.drafts.all_old_rows(before.drafts, draft => draft.author == author)
    and after.drafts.all_new_values(before.drafts, draft => draft.author, id => id == author)
}

// A new draft has no checks or visions, and an edited one has those that it had.
fn drafts_keep_their_standards(before: State, after: State) -> Bool {
  after.drafts.all_changes(before.drafts, (_, old_draft, new_draft) => {
    match (old_draft, new_draft) {
      (none, some(started)) => not started.change.sets_standards()
      (some(earlier), some(later)) => {
        later.change.checks == earlier.change.checks
          and later.change.visions == earlier.change.visions
      }
      (_, none) => true
    }
  })
}

fn edits_raise_revisions(before: State, after: State) -> Bool {
  after.drafts.all_changes(before.drafts, (_, old_draft, new_draft) => {
    match (old_draft, new_draft) {
      (some(earlier), some(later)) => later.revision > earlier.revision or later == earlier
      else => true
    }
  })
}

fn authors_stay_within_quota(before: State, after: State) -> Bool {
  after.drafts.all_new_values(
    before.drafts,
    draft => draft.author,
    id => after.drafts.count_by(it => it.author, id) <= 100,
  )
}

spec fn State.is_valid(self) -> Bool { are_approved(@releases, @tables) }

type Releases = store.Table<Int, Release, store.OnDisk>
type ReleasedTables = store.Table<(Int, Text), ColorTable, store.OnDisk>

// Releases are numbered with no gaps. Each has an approved design, with all of its tables, and no
// other table is saved.
spec fn are_approved(releases: Releases, tables: ReleasedTables) -> Bool {
  (every number: Int {
    (releases.row(number) is not none) == (1 <= number <= releases.count_in(:all))
  })
    and (every key: (Int, Text) {
      if tables.row(key) is not none { 1 <= key.0 <= releases.count_in(:all) }
    })
    and every number: Int {
      if releases.row(number) is some(release) { has_tables_of(release.design, number, tables) }
    }
}

spec fn has_tables_of(design: Design, number: Int, tables: ReleasedTables) -> Bool {
  any approved: Tables {
    is_approved(design, approved)
      and every theme: Text { identical(tables.row((number, theme)), approved.get(theme)) }
  }
}

pub proof fn new_state_is_valid() { claim State {}.is_valid() }

// A write makes one release at most, and in one of these two ways.
spec fn State.only_publishes_or_restores(self, before: State) -> Bool {
  @last_number() == before.last_number()
    or @publishes_draft_of(before)
    or any number: Int { @is_restore_of(before, number) }
}

// The next release has that one's themes and tables, and no check, vision or draft has changed.
spec fn State.is_restore_of(self, before: State, number: Int) -> Bool {
  @last_number() == before.last_number() + 1
    and before.releases.row(number) is some(earlier)
    and before.last_design() is some(latest)
    and @releases.row(@last_number()) is some(release)
    and release.design.themes == earlier.design.themes
    and release.design.checks == latest.checks
    and release.design.visions == latest.visions
    and (every theme: Text { @last_table(theme) == before.tables.row((number, theme)) })
    and every id: Text { identical(@drafts.row(id), before.drafts.row(id)) }
}

// The next release applies a draft to the one before, and that draft is closed.
spec fn State.publishes_draft_of(self, before: State) -> Bool {
  @last_number() == before.last_number() + 1 and any id: Text {
    before.drafts.row(id) is some(draft)
      and @drafts.row(id) is none
      and before.last_design() is some(design)
      and design.changed_by(draft.change) returns _
      and @releases.row(@last_number()) is some(release)
      and release.design == design.changed_by(draft.change)
  }
}
