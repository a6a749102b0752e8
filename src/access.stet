// What a contributor may do with drafts. Everyone who's signed in may read all of them.
import error
import server/saved_state { Tx }
import ./design { Change }
import ./state { Draft, State, designer_role }

// Returns the draft, if it's the caller's or they're the designer.
pub fn draft_to_edit(state: State, tx: Tx, id: Str) -> Draft {
  draft = error.found(state.drafts.get(id))
  permit_edit(draft, tx.user_id, tx.role)
  draft
}

pub fn permit_edit(draft: Draft, user_id: Str, role: Int) {
  if draft.author != user_id and role < designer_role {
    fail error.forbidden("Only its author or the designer can change a draft.", code: "not_yours")
  }
}

// `saved` is the change that the draft has now, which for a new draft is an empty one.
pub fn permit_change(tx: Tx, change: Change, saved: Change) {
  if tx.role < designer_role and not change.has_standards_of(saved) {
    fail error.forbidden("Only the designer can change checks and visions.", code: "designer_only")
  }
}
