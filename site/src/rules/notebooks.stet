// Everything that the page keeps between visits.
import json { Json }
import ./example { example_farm }
import ./farms { Farm }
import ./plans { Plan, Shares, YearNumber }

// `draft` is the plan that's on the sliders.
pub data Notebook is Json { farm: Farm, draft: Plan, dzud_year: YearNumber? }

pub fn example_notebook() -> Notebook {
  shares = Shares { goats: 34, sheep: 40, cattle: 12, horses: 14 }
  Notebook {
    farm: example_farm,
    draft: Plan { shares, years_to_get_there: 3, hay_bought: 8 },
    dzud_year: 5,
  }
}
