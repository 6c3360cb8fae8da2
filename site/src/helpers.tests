// What the page tests share.
import json
import test_tabs { BrowserTab, css, open_tab }
import ./rules/fixtures { goat_farm, goat_plan }
import ./rules/notebooks { Notebook }

pub const storage_key = "goats-sheep-hay"

// The farm whose first year rules/seasons.tests and rules/money.tests work out by hand.
pub fn goat_notebook() -> Notebook {
  Notebook { farm: goat_farm, draft: goat_plan, dzud_year: none }
}

pub fn open_with(notebook: Notebook) -> BrowserTab {
  tab = open_tab("/")
  tab.store(:local, storage_key, json.encode(notebook))
  tab.reload()
  tab
}

// Each row of the table in the element with this id, with " | " between its cells.
pub fn table_rows(tab: BrowserTab, id: Str) -> List<Text> {
  cells = tab.texts(css("#{id} tbody :is(td, th)"))
  width = tab.count(css("#{id} thead th"))
  cells.chunks(width).map(row => row.join(" | "))
}
