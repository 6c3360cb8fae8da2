// What the page tests share.
import json
import test_tabs { BrowserTab, css, open_tab, role }
import ./rules/animals { Species, by_species }
import ./rules/farms { Budget }
import ./rules/fixtures { goat_farm, goat_plan, indebted_farm, round_stock }
import ./rules/plans { Plan, Shares }
import ./rules/notebooks { Notebook, example_notebook }
import ./rules/outlooks { Outlook, outlook_for }

pub const storage_key = "goats-sheep-hay"
pub const thinning_slider = "Sell before a severe winter"

pub const sliders: List<Text> = [
  "Share for goats", "Share for sheep", "Share for cattle", "Share for horses",
  "Years to get there", "Hay to buy each year", thinning_slider,
]

// The farm whose first year rules/seasons.tests and rules/money.tests work out by hand.
pub fn goat_notebook() -> Notebook {
  Notebook { farm: goat_farm, draft: goat_plan, dzud_year: none }
}

// The farm whose forced sales rules/balances.tests works out by hand.
pub fn indebted_notebook(living_costs: Budget) -> Notebook {
  draft = Plan { ..example_notebook().draft, hay_bought: 0 }
  Notebook { farm: indebted_farm(living_costs), draft, dzud_year: none }
}

// Of 9,000 goats the plan sells 3,000, and all but the 1,500 protected ones are sold by force.
pub fn thousands_notebook() -> Notebook {
  var notebook = indebted_notebook(1_000_000_000)
  edit goats = notebook.farm.stocks.goats
  (goats.census.females[2], goats.protected.females, goats.trade.fiber_price) = (9000, 1500, 0)
  notebook.farm.land.pasture = 13_500
  notebook.draft.years_to_get_there = 1
  notebook
}

pub fn open_with(notebook: Notebook) -> BrowserTab {
  tab = open_tab("/")
  tab.store(:local, storage_key, json.encode(notebook))
  tab.reload()
  tab
}

// The example family, with "Sheep and hay" on the sliders and then changed.
pub fn open_thinned_by(percent: Int) -> BrowserTab {
  tab = open_tab("/")
  tab.type(thinning_slider, "{percent}")
  tab
}

pub fn saved_notebook(tab: BrowserTab) -> Notebook {
  json.decode<Notebook>(tab.stored(:local, storage_key) else "")
}

pub fn save_as(tab: BrowserTab, name: Str) {
  tab.click("Save as new…")
  tab.type("Name", name)
  tab.click("Save")
}

// The names on the row of saved plans.
pub fn shelf(tab: BrowserTab) -> List<Text> { tab.texts(css("#shelf .plans button")) }

pub fn pick_from_menu(tab: BrowserTab, item: Str) {
  tab.click("More for this plan")
  tab.click(item)
}

pub fn rename(tab: BrowserTab, name: Str) {
  pick_from_menu(tab, "Rename…")
  tab.type("Name", name)
  tab.click("Save")
}

// Enters a figure in a field that's on the screen.
pub fn enter(tab: BrowserTab, label: Str, text: Str) {
  tab.type(label, text)
  tab.press("enter")
}

// Goes to one of the topics in Your herd first.
pub fn enter_under(tab: BrowserTab, topic: Str, label: Str, text: Str) {
  tab.click(role(:tab, "Your herd"))
  tab.click(role(:tab, topic))
  enter(tab, label, text)
}

// Moves a species in the order of forced sales.
pub fn move_by_keys(tab: BrowserTab, species: Str, arrows: [Str]) {
  tab.focus("Move {species}")
  tab.press("space")
  for arrow in arrows { tab.press(arrow) }
  tab.press("space")
}

// The heading of Your herd, which counts the animals.
pub fn herd_summary(tab: BrowserTab) -> Text { tab.texts(css("#summary h2"))[0] }

pub fn download_backup(tab: BrowserTab) -> List<u8> {
  tab.click(role(:tab, "Your herd"))
  tab.click("Download a backup")
  tab.downloads().last()?.body else panic("nothing was downloaded")
}

// The page then asks before it replaces anything.
pub fn open_backup(tab: BrowserTab, bytes: [u8]) {
  tab.click(role(:tab, "Your herd"))
  tab.add_file("backup.json", "application/json", bytes)
  tab.type(css("input[type=file]"), "backup.json")
}

// Opens this tab's backup in another browser, which is left asking whether to replace its work.
pub fn offer_to_a_phone(tab: BrowserTab) -> BrowserTab {
  backup = download_backup(tab)
  phone = open_tab("/", browser: "phone")
  open_backup(phone, backup)
  phone
}

// Each row of the table in the element with this id, with " | " between its cells.
pub fn table_rows(tab: BrowserTab, id: Str) -> List<Text> {
  cells = tab.texts(css("#{id} tbody :is(td, th)"))
  width = tab.count(css("#{id} thead th"))
  cells.chunks(width).map(row => row.join(" | "))
}

// One column of Compare's totals, with a star after each figure that's marked.
pub fn column_of(tab: BrowserTab, heading: Str) -> List<Text> {
  column = tab.texts(css("#standings thead th")).find_where(text => text == heading)
    else panic("no such column")
  List.filled_by(tab.count(css("#standings tbody tr")), row => {
    cell = "#standings tbody tr:nth-child({row + 1}) > :nth-child({column + 1})"
    tab.texts(css(cell))[0] + "*".repeat(tab.count(css("{cell} mark")))
  })
}

// One of Plan's totals, and the line under it. It's found by how its heading begins.
pub fn total(tab: BrowserTab, heading: Str) -> List<Text> {
  at = tab.texts(css("#totals dt")).find_where(text => text.starts_with(heading))
    else panic("no such total")
  tab.texts(css("#totals > :nth-child({at + 1}) dd"))
}

pub fn ten_years_cash(tab: BrowserTab) -> Text { total(tab, "Cash in ten years")[0] }
pub fn winter_kills(tab: BrowserTab) -> Text { total(tab, "The severe winter kills")[0] }

// One species' column of the count, from last autumn's animals down to this autumn's.
pub data LedgerColumn {
  opening: Int,
  born: Int,
  died: Int,
  eaten: Int,
  planned: Int,
  forced: Int,
  closing: Int,
}

pub fn ledger_of(tab: BrowserTab, species: Species) -> LedgerColumn {
  [opening, born, died, eaten, planned, forced, closing] = table_rows(tab, "ledger")
      .map(row => numbers_in(row)[Int(species)])
    else panic("a count has seven numbers")
  LedgerColumn { opening, born, died, eaten, planned, forced, closing }
}

// The cells of a row that are whole numbers.
pub fn numbers_in(row: Str) -> List<Int> {
  row.split('|').list().filter_map(cell => cell.trim().replace(",", "").to_int())
}

// Every species has the goats' animals and figures, so each grazes 129 sheep units by autumn. They
// differ in their shares, so 19, 29 and 39 grown goats, sheep and cattle are sold. The horses
// have only 42 grown ones to spare, so 14 young go as well.
pub fn mixed_notebook() -> Notebook {
  var notebook = goat_notebook()
  notebook.farm.stocks = by_species(_ => round_stock)
  (notebook.farm.land.pasture, notebook.farm.land.hay_cut) = (1000, 10)
  notebook.draft.shares = Shares { goats: 11, sheep: 10, cattle: 9, horses: 8 }
  notebook
}

// What a first visit has to show. Its figures are proved, and no two species or years are alike.
pub fn example_outlook() -> Outlook {
  notebook = example_notebook()
  outlook_for(notebook.farm, notebook.draft, notebook.dzud_year)
}
