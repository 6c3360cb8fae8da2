// The three changes that can lose a plan. Each is made, and then offers Undo in a toast.
import widgets/toasts
import ../rules/notebooks { SavedPlan }
import ../state
import ./refusals { report }

pub action delete_plan(name: Text) {
  overlap if running

  removed = state.delete_plan(name) catch refusal { return report(refusal) }
  if await toasts.show_with_button("Deleted “{name}”.", "Undo") { state.put_back(removed) }
}

pub action open_plan(name: Text) {
  overlap if running

  var replaced = state.open_plan(name) catch refusal { return report(refusal) }
  var message = "Opened “{name}” in place of your unsaved plan."

  // The sliders may have moved again by the time of an Undo, so that can be undone in its turn.
  while replaced is some(unsaved) and await toasts.show_with_button(message, "Undo") {
    replaced = state.put_on_sliders(unsaved)
    message = "Brought back one unsaved plan in place of another."
  }
}

// For each offer to undo a save, the plan that the save wrote, which Undo may replace. It's
// forgotten once that plan is renamed, deleted or saved over, since another with the same name and
// figures may follow.
var replaceable_by_offer = Map<Int, SavedPlan>()
var last_offer = 0

task forget_changed_plans {
  restart on state.plans

  now = state.plans
  @replaceable_by_offer.retain((_, saved) => now.has(saved))
}

pub action save_plan_over(name: Text) {
  overlap if running

  older = state.save_plan_over(name) catch refusal { return report(refusal) }
  @last_offer += 1
  offer = @last_offer
  @replaceable_by_offer[offer] = SavedPlan { name, plan: state.draft }
  is_undone = await toasts.show_with_button("Saved the changes to “{name}”.", "Undo")
  newer = @replaceable_by_offer.swap_remove(offer)?.plan
  if is_undone { state.undo_save(older, newer) }
}
