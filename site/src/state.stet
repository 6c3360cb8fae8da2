// The family's notebook, which is saved in the browser, and what follows from it. Other files
// change it only through the functions here.
import storage
import extra/sortable { Move }
import widgets/toasts
import ./rules/animals { Species }
import ./rules/entries
import ./rules/notebooks { Notebook, Refusal, SavedPlan, example_notebook, longest_name }
import ./rules/outlooks { outlook_for }
import ./rules/plans { Plan, YearNumber }

live notebook =
  storage.slot("goats-sheep-hay", example_notebook(), on.outside_change: @fresh_starts += 1)

// Goes up when a plan is put on the sliders or saved over, which may leave the notebook just as it
// was. Any change from another tab counts, since it may have been one of those.
pub var fresh_starts = 0

pub live farm = @notebook.value.farm
pub live draft = @notebook.value.draft
pub live hay_shown = @notebook.value.hay_shown()
pub live dzud_year = @notebook.value.dzud_year
pub live outlook = outlook_for(@farm, @draft, @dzud_year)

pub fn set_draft(plan: Plan) { @notebook.change(it => it.draft = plan) }
pub fn set_dzud_year(year: YearNumber?) { @notebook.change(it => it.dzud_year = year) }

pub live figures = entries.figure_texts(@farm)

// Fails with the reason, and changes nothing, if the text isn't a value for that figure.
pub fn enter_figure(name: Str, typed: Str) {
  @notebook.change(it => entries.enter_figure(edit it.farm, name, typed))
}

pub fn set_borrows_sire(species: Species, borrows: Bool) {
  @notebook.change(it => it.farm.stocks.at(species).breeding.borrows_sire = borrows)
}

pub fn move_in_sale_order(move: Move<Species>) {
  @notebook.change(it => {
    var order: List<Species> = copy it.farm.finances.sale_order
    move.apply(edit order, species => species)
    it.farm.finances.sale_order = [order[0], order[1], order[2], order[3]]
  })
}

pub live plans = @notebook.value.plans
pub live opened = @notebook.value.opened_plan()
pub live has_unsaved_draft = @notebook.value.has_unsaved_draft()

pub fn save_plan_as(name: Str) { @notebook.change(it => it.save_as(name)) }
pub fn rename_plan(name: Str, new_name: Str) { @notebook.change(it => it.rename(name, new_name)) }

// What each save that can still be undone has written, by the save's number. It's forgotten once
// that plan is renamed, deleted or saved over, since another with the same name and figures may
// follow.
var untouched = Map<Int, SavedPlan>()
var save_count = 0

task forget_touched {
  restart on @plans

  now = @plans
  @untouched.retain((_, saved) => now.has(saved))
}

pub action save_plan_over(name: Text) {
  overlap if running

  older = @notebook.change(it => it.save_over(name)) catch refusal { return report(refusal) }

  @fresh_starts += 1
  @save_count += 1
  number = @save_count
  @untouched[number] = SavedPlan { name, plan: @draft }
  is_undone = await toasts.show_with_button("Saved the changes to “{name}”.", "Undo")
  newer = @untouched.swap_remove(number)?.plan
  if is_undone { @notebook.change(it => it.undo_save(older, newer)) }
}

pub action open_plan(name: Text) {
  overlap if running

  var replaced = @notebook.change(it => it.open(name)) catch refusal { return report(refusal) }
  @fresh_starts += 1
  var message = "Opened “{name}” in place of your unsaved plan."

  // The sliders may have moved again by the time of an Undo, so that can be undone in its turn.
  while replaced is some(unsaved) and await toasts.show_with_button(message, "Undo") {
    replaced = @notebook.change(it => it.put_on_sliders(unsaved))
    @fresh_starts += 1
    message = "Brought back one unsaved plan in place of another."
  }
}

pub action delete_plan(name: Text) {
  overlap if running

  removed = @notebook.change(it => it.delete(name)) catch refusal { return report(refusal) }

  if await toasts.show_with_button("Deleted “{name}”.", "Undo") {
    @notebook.change(it => it.put_back(removed))
  }
}

fn report(refusal: Refusal) { toasts.show(explain(refusal), kind: :error) }

pub fn explain(refusal: Refusal) -> Text {
  match refusal {
    :blank_name => "Give the plan a name."
    :long_name => "Keep the name to {longest_name} characters."
    :name_taken => "Another plan has that name."
    :plan_gone => "That plan has been deleted or renamed."
  }
}

pub live whole_notebook = @notebook.value
pub live is_unreadable = @notebook.is_unreadable

pub fn replace_notebook(next: Notebook) { @notebook.set(next) }
pub fn clear_animals() { @notebook.change(it => it.clear_animals()) }
