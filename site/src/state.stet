// The family's notebook, which is saved in the browser, and what follows from it. Other files
// change it only through the functions here.
import storage
import extra/sortable { Move }
import ./rules/animals { Species }
import ./rules/entries
import ./rules/notebooks { Notebook, PlanWithSource, Removed, SavedPlan, example_notebook }
import ./rules/outlooks { outlook_for }
import ./rules/plans { Plan, YearNumber }

live notebook =
  storage.slot("goats-sheep-hay", example_notebook(), on.outside_change: start_afresh())

pub live farm = @notebook.value.farm
pub live draft = @notebook.value.draft
pub live hay_shown = @notebook.value.hay_shown()
pub live dzud_year = @notebook.value.dzud_year
pub live outlook = outlook_for(@farm, @draft, @dzud_year)

pub fn set_draft(plan: Plan) { @notebook.change(it => it.draft = plan) }
pub fn set_dzud_year(year: YearNumber?) { @notebook.change(it => it.dzud_year = year) }

pub live figures = entries.figure_texts(@farm)

// Fails with the reason, and changes nothing, if the text isn't a value for that figure.
pub fn enter_figure(name: Str, typed: Str) {
  @notebook.change(it => entries.enter_figure(edit it.farm, name, typed))
}

pub fn set_borrows_sire(species: Species, borrows: Bool) {
  @notebook.change(it => it.farm.stocks.at(species).breeding.borrows_sire = borrows)
}

pub fn move_in_sale_order(move: Move<Species>) {
  @notebook.change(it => {
    var order: List<Species> = copy it.farm.finances.sale_order
    move.apply(edit order, species => species)
    it.farm.finances.sale_order = [order[0], order[1], order[2], order[3]]
  })
}

pub live plans = @notebook.value.plans
pub live opened = @notebook.value.opened_plan()
pub live has_unsaved_draft = @notebook.value.has_unsaved_draft()

// Each time that this goes up, the share sliders forget what they had taken from one another. Any
// change from another tab counts, since it may have been the opening of a plan.
pub var fresh_starts = 0

fn start_afresh() { @fresh_starts += 1 }

// Saving, opening, renaming, deleting and their Undos all come through here. Any that alters the
// open plan is a fresh start. So is one that `sets_sliders`, though it may leave everything as it
// was.
fn change_plans<R: Owned, E>(
  make_change: pure fn(edit Notebook) -> R fails E,
  sets_sliders: Bool = false,
) -> R fails E {
  was_open: SavedPlan? = copy @opened
  answer = @notebook.change(make_change)
  if sets_sliders or @opened != was_open { start_afresh() }
  answer
}

pub fn save_plan_as(name: Str) { change_plans(it => it.save_as(name), sets_sliders: true) }

pub fn save_plan_over(name: Str) -> Removed {
  change_plans(it => it.save_over(name), sets_sliders: true)
}

pub fn open_plan(name: Str) -> PlanWithSource? {
  change_plans(it => it.open(name), sets_sliders: true)
}

pub fn put_on_sliders(next: PlanWithSource) -> PlanWithSource? {
  change_plans(it => it.put_on_sliders(next), sets_sliders: true)
}

pub fn rename_plan(name: Str, new_name: Str) { change_plans(it => it.rename(name, new_name)) }
pub fn delete_plan(name: Str) -> Removed { change_plans(it => it.delete(name)) }
pub fn put_back(removed: Removed) { change_plans(it => it.put_back(removed)) }
pub fn undo_save(older: Removed, newer: Plan?) { change_plans(it => it.undo_save(older, newer)) }

pub live whole_notebook = @notebook.value
pub live is_unreadable = @notebook.is_unreadable

pub fn replace_notebook(next: Notebook) { @notebook.set(next) }
pub fn clear_animals() { @notebook.change(it => it.clear_animals()) }
