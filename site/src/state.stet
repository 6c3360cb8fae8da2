// The family's notebook, which is saved in the browser, and what follows from it. Other files
// change it only through the functions here.
import storage
import ./rules/animals { Species }
import ./rules/entries
import ./rules/notebooks { example_notebook }
import ./rules/outlooks { outlook_for }
import ./rules/plans { Plan, YearNumber, year_count }

live notebook = storage.slot("goats-sheep-hay", example_notebook())

pub live farm = @notebook.value.farm
pub live draft = @notebook.value.draft
pub live dzud_year = @notebook.value.dzud_year
pub live outlook = outlook_for(@farm, @draft, @dzud_year)

pub fn set_draft(plan: Plan) { @notebook.change(it => it.draft = plan) }
pub fn set_dzud_year(year: YearNumber?) { @notebook.change(it => it.dzud_year = year) }

// The year that the picture and the ledger show. At first it's the one when the plan gets there.
pub var shown_year: YearNumber = @draft.years_to_get_there

pub fn show_year(year: YearNumber) {
  play.stop()
  @shown_year = year
}

pub action play() {
  skip if running

  for year in 1..=year_count {
    @shown_year = year
    await sleep(if @dzud_year == year { 2400ms } else { 1200ms })
  }
}

pub live figures = entries.figure_texts(@farm)

// Fails with the reason, and changes nothing, if the text isn't a value for that figure.
pub fn enter_figure(name: Str, typed: Str) {
  @notebook.change(it => entries.enter_figure(edit it.farm, name, typed))
}

pub fn set_borrows_sire(species: Species, borrows: Bool) {
  @notebook.change(it => it.farm.stocks.at(species).breeding.borrows_sire = borrows)
}
