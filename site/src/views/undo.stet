// The changes that take away something the planner chose, each with a notice that can undo it.
import widgets/toasts
import ../rules/concessions { Concession }
import ../rules/groups { Group }
import ../state/criteria
import ../state/shortlist
import ./wording

pub action remove_finalist(group: Group) {
  overlap if running

  letter = shortlist.remove(group) else return
  if await toasts.show_with_button(wording.removed(letter, group), "Undo") {
    shortlist.add(group, former: letter)
  }
}

// Parcels are ruled out one at a time, so allowing them all at once can be undone.
pub action concede(concession: Concession) {
  overlap if running

  allowed = criteria.concede(concession)
  if allowed.is_empty() { return }
  if await toasts.show_with_button(wording.allowed(allowed), "Undo") {
    criteria.rule_out_again(allowed)
  }
}
