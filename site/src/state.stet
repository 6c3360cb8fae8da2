// The family's notebook, which is saved in the browser, and what follows from it. Other files
// change it only through the functions here.
import storage
import ./rules/notebooks { example_notebook }
import ./rules/outlooks { outlook_for }
import ./rules/plans { Plan }

live notebook = storage.slot("goats-sheep-hay", example_notebook())

pub live farm = @notebook.value.farm
pub live draft = @notebook.value.draft
pub live dzud_year = @notebook.value.dzud_year
pub live outlook = outlook_for(@farm, @draft, @dzud_year)

pub fn set_draft(plan: Plan) { @notebook.change(it => it.draft = plan) }
