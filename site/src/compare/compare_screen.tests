import test_tabs { BrowserTab, css, open_tab, role }
import ../helpers {
  column_of, goat_notebook, mixed_notebook, open_thinned_by, open_with, save_as, table_rows,
}
import ../rules/farms { Census }
import ../rules/fixtures { goat_plan, still_farm }
import ../rules/notebooks { Notebook, SavedPlan, example_notebook }
import ../rules/plans { Plan, Shares }

with test_tabs

// 140 goats each earn 100,000 and cost 5,000 a year. A dzud takes 2,800 kg, and no hay keeps. With
// none bought it kills half of them, and with 3 tonnes, at 900,000 a year, it kills a tenth.
fn open_comparison() -> BrowserTab {
  var farm = still_farm()
  farm.stocks.goats.losses.dzud_fed = 10
  (farm.land.hay_cut, farm.land.hay_that_keeps, farm.land.dzud_hay_multiple) = (0, 0, 2.0)
  saved: List<SavedPlan> = [
    SavedPlan { name: "Thrift", plan: goat_plan },
    SavedPlan { name: "Hay", plan: Plan { ..goat_plan, hay_bought: 3 } },
  ]
  tab = open_with(Notebook { ..goat_notebook(), farm, plans: saved })
  tab.click("Compare")
  tab
}

test "with no severe winter, hay is only a cost" {
  tab = open_comparison()
  expect table_rows(tab, "standings") == [
    "Thrift | Buys 0 t, gets there in 1 year | ₮133.0m | ₮13.3m | 0 | ₮1,001.3m | 0 | 0 | ₮14.0m | ₮147.0m",
    "Hay | Buys 3 t, gets there in 1 year | ₮124.0m | ₮12.4m | 0 | ₮1,000.4m | 0 | 0 | ₮14.0m | ₮138.0m",
  ]
  expect tab.texts(css("#standings mark")) == ["₮133.0m", "₮13.3m", "₮1,001.3m", "₮147.0m"]
}

test "with a severe winter in year 8, hay pays" {
  tab = open_comparison()
  tab.click("Severe winter in year 8")
  expect table_rows(tab, "standings") == [
    "Thrift | Buys 0 t, gets there in 1 year | ₮112.7m | ₮6.3m | 3 | ₮992.7m | 0 | 70 | ₮7.0m | ₮119.7m",
    "Hay | Buys 3 t, gets there in 1 year | ₮119.9m | ₮11.0m | 3 | ₮999.9m | 0 | 14 | ₮12.6m | ₮132.5m",
  ]
  expect tab.texts(css("#standings mark"))
    == ["₮119.9m", "₮11.0m", "₮999.9m", "14", "₮12.6m", "₮132.5m"]
}

test "fewer short years is better" {
  tab = open_comparison()
  tab.click("Severe winter in year 8")
  tab.click("Your herd")
  tab.click("Land and home")
  tab.type("Living costs each year", "10,000,000")
  tab.click("Compare")
  expect column_of(tab, "Years short") == ["3", "0*"]
}

test "each plan's lines are drawn from its own years" {
  tab = open_comparison()
  tab.click("Severe winter in year 8")

  // The scales end at 15 million and at 150 head, and the top of a chart is 0.
  expect line(tab, "cash-curves", 1).ends_with("65.0,11.3 75.0,58.0 85.0,55.7 95.0,55.7")
  expect line(tab, "herd-curves", 2).ends_with("65.0,6.7 75.0,16.0 85.0,16.0 95.0,16.0")
  expect tab.attribute(css("#cash-curves .dzud"), "data-tip") == "Year 8: Thrift ₮6.3m · Hay ₮11.0m"
  expect tab.attribute(css("#herd-curves .dzud"), "data-tip") == "Year 8: Thrift 70 · Hay 126"

  tab.click("Sheep")
  expect tab.attribute(css("#herd-curves .dzud"), "data-tip") == "Year 8: Thrift 0 · Hay 0"
  tab.click("Goats")
  expect tab.attribute(css("#herd-curves .dzud"), "data-tip") == "Year 8: Thrift 70 · Hay 126"
}

test "each plan's balance is drawn from today's, with the most that can be owed" {
  tab = open_tab("/")
  tab.click("Compare")
  expect tab.attribute(css("#balance-curves .year:first-child"), "data-tip")
    == "Today: As we are ₮10.0m · More cashmere ₮10.0m · Sheep and hay ₮10.0m"
  expect (tab.attribute(css("#balance-curves .dzud"), "data-tip") else "").starts_with("Year 5: ")
  expect (tab.attribute(css("#balance-curves .dzud"), "data-tip") else "").ends_with(
    "Sheep and hay ₮63.2m"
  )

  // The scale runs from −50 to 150 million, and "Sheep and hay" from 10 to 25.4 and on to 137.5.
  expect tab.texts(css("#balance-curves .tick small")) == ["−50", "0", "50", "100", "150"]
  expect line(tab, "balance-curves", 3).starts_with("4.5,70.0 13.6,62.3 ")
  expect line(tab, "balance-curves", 3).ends_with(" 95.5,6.3")
  expect tab.count(css("#balance-curves .threshold")) == 1
}

fn line(tab: BrowserTab, chart: Str, number: Int) -> Text {
  tab.attribute(css("#{chart} polyline:nth-of-type({number})"), "points") else panic("no such line")
}

test "a plan that isn't saved yet is compared too" {
  tab = open_comparison()
  tab.click(role(:tab, "Plan"))
  tab.type("Hay to buy each year", "1")
  tab.click("Compare")
  expect table_rows(tab, "standings")[2]
    .starts_with("On the sliders | Buys 1 t, gets there in 1 year | ₮130.0m")
}

test "with nothing saved, it says what to do" {
  tab = open_with(goat_notebook())
  tab.click("Compare")
  expect tab.is_visible("Save two plans or more on the Plan screen, and they’ll be compared here.")
  expect table_rows(tab, "standings").size == 1 and tab.count(css("mark")) == 0
}

test "every plan is tried against a severe winter in every year" {
  tab = open_comparison()

  // Each year that the dzud holds off saves Thrift 6.65 million, and Hay 1.33 million.
  expect table_rows(tab, "any-year") == [
    "Thrift | ₮147.0m | ₮73.2m | ₮79.8m | ₮86.5m | ₮93.1m | ₮99.8m | ₮106.4m | ₮113.1m | ₮119.7m | ₮126.4m | ₮133.0m",
    "Hay | ₮138.0m | ₮123.2m | ₮124.6m | ₮125.9m | ₮127.2m | ₮128.6m | ₮129.9m | ₮131.2m | ₮132.5m | ₮133.9m | ₮135.2m",
  ]
  expect tab.texts(css("#any-year mark"))[..2] == ["₮147.0m", "₮123.2m"]
  expect tab.count(css("#any-year mark")) == 11
  expect tab.count(css("#any-year :is(.flag, .legend)")) == 0
}

test "the herd's line counts all four species, or the one that's picked" {
  tab = open_with(mixed_notebook())
  tab.click("Compare")
  for (choice, heads) in [("Sheep", 145), ("Cattle", 135), ("Horses", 118), ("All", 553)] {
    tab.click(choice)
    expect tab.attribute(css("#herd-curves .year:first-child"), "data-tip")
      == "Year 1: On the sliders {heads}"
  }
}

test "the twenty-sixth plan is in both tables" {
  var notebook = goat_notebook()
  for number in 1..=26 { notebook.save_as("Plan {number}") }
  tab = open_with(notebook)
  tab.click("Compare")
  for table in ["standings", "any-year"] {
    expect table_rows(tab, table).any(row => row.starts_with("Plan 26 |"))
  }
}

test "however many plans there are, each is in both tables and every key, and the best is marked" {
  set_time_limit(120s)
  var notebook = Notebook { ..goat_notebook(), farm: still_farm() }
  notebook.draft.hay_bought = 1
  for number in 1..=each(1, 24, 25, 110) { notebook.save_as("Plan {number}") }

  // The plan that comes last is the best, since this farm has no use for more hay.
  notebook.draft.hay_bought = 0
  names = notebook.plans.map(saved => saved.name) + ["On the sliders"]
  tab = open_with(notebook)
  tab.click("Compare")

  // Asking about the layout moves the test to Chromium, where a table may draw just what's in view.
  expect not tab.overflows_horizontally(css("html"))
  for part in ["standings", "any-year", "balance-curves", "cash-curves", "herd-curves"] {
    expect tab.texts(css("#{part} .name")) == names
  }

  expect tab.count(css("#any-year mark")) == 11
}

test "a heading sorts all the plans" {
  var notebook = goat_notebook()
  for number in 10..40 { notebook.save_as("Plan {number}") }
  tab = open_with(notebook)
  tab.click("Compare")
  tab.click(role(:button, "Plan"))
  tab.click(role(:button, "Plan"))
  expect tab.texts(css("#standings .name")) == notebook.plans.map(saved => saved.name).reversed()
}

test "a figure's heading sorts by that figure, and the mark stays on the best" {
  tab = open_tab("/")
  tab.click("Compare")
  tab.click(role(:button, "Cash in ten years"))
  expect column_of(tab, "Plan") == ["As we are", "Sheep and hay", "More cashmere"]
  expect column_of(tab, "Cash in ten years") == ["₮380.5m", "₮407.5m", "₮412.4m*"]
  tab.click(role(:button, "Cash in ten years"))
  expect column_of(tab, "Plan") == ["More cashmere", "Sheep and hay", "As we are"]
  expect column_of(tab, "Cash in ten years") == ["₮412.4m*", "₮407.5m", "₮380.5m"]
}

test "a figure of which fewer is better still sorts from the smallest" {
  tab = open_tab("/")
  tab.click("Compare")
  tab.click("Severe winter in year 1")
  tab.click(role(:button, "Forced sales"))
  expect column_of(tab, "Forced sales") == ["14*", "371", "803"]
}

test "on a phone, a long name leaves room for the totals by year" {
  var notebook = goat_notebook()
  notebook.save_as("Fewer goats, more sheep and twenty t hay")
  tab = open_with(notebook)
  tab.resize(360, 740)
  tab.click("Compare")
  total = tab.bounding_boxes(css("#any-year tbody tr > :nth-child(2)"))[0]
  expect total.x + total.width <= 360.0
}

const overgrazing_flag = ".flag[aria-label='Overgrazes']"
const without_flag = ".flag[aria-label='Goes without']"

// Whether each of one plan's figures in "Whichever year it strikes" holds such an element.
fn any_year_has(tab: BrowserTab, row: Int, selector: Str) -> List<Bool> {
  List.filled_by(
    11,
    at => tab.count(css("#any-year tbody tr:nth-child({row}) > :nth-child({at + 2}) {selector}"))
      > 0,
  )
}

test "a plan that overgrazes keeps its figures, and the marks go to the best of the others" {
  tab = open_tab("/")
  tab.type("Share for goats", "100")
  tab.click("Compare")
  expect tab.texts(css("#standings tbody tr:nth-child(4) mark")) == []
  expect tab.texts(css("#standings mark"))
    == ["₮412.4m", "₮34.2m", "₮14.6m", "1", "187", "₮89.3m", "₮496.8m"]
  expect table_rows(tab, "standings")[3]
    .ends_with("| ₮511.7m | ₮22.0m | 1 | ₮40.3m | 0 | 415 | ₮77.6m | ₮589.3m")
  expect tab.texts(css("#standings .overgrazes")) == ["Overgrazes in years 3, 4 and 7–10"]
  expect tab.count(css("#standings tbody tr:nth-child(4) .overgrazes")) == 1

  expect any_year_has(tab, 4, overgrazing_flag) == [true; 11]
  expect tab.count(css("#any-year td {overgrazing_flag}")) == 11
  expect any_year_has(tab, 4, "mark") == [false; 11]
  expect tab.texts(css("#any-year tbody tr > :nth-child(2) mark")) == ["₮629.7m"]
  expect tab.texts(css("#any-year tbody tr > :nth-child(3) mark")) == ["₮411.0m"]
  expect tab.texts(css("#any-year .legend"))[0]
    .starts_with("The plan overgrazes in those ten years")
}

test "a herd that's on its way down from too many today doesn't overgraze" {
  var notebook = example_notebook()
  notebook.farm.land.pasture = 500
  tab = open_with(notebook)
  expect tab.has_text(css("#warnings"), "too large for the pasture in years 1 and 2,")
  tab.click("Compare")
  expect tab.count(css("#standings .overgrazes")) == 0
  expect tab.texts(css("#standings tbody tr:nth-child(2) > :last-child mark")) == ["₮431.9m"]

  tab.click(role(:tab, "Plan"))
  tab.type("Share for goats", "100")
  tab.click("Compare")
  expect tab.texts(css("#standings .overgrazes")) == ["Overgrazes in years 3, 4 and 6–10"]
}

test "a herd that just fills the pasture isn't sold into overgrazing it on the way to its shares" {
  set_time_limit(120s)
  var notebook = example_notebook()
  edit stocks = notebook.farm.stocks
  (stocks.goats.census.females[5], stocks.horses.household_use) = (26, 0)
  stocks.horses.census = Census { females: [0; 6], males: [0; 6] }
  notebook.farm.land.pasture = 536
  notebook.draft.shares = Shares { goats: 57, sheep: 29, cattle: 14, horses: 0 }
  notebook.plans = []
  for pace in 8..=10 {
    notebook.draft.years_to_get_there = pace
    notebook.save_as("In {pace}")
  }

  tab = open_with(notebook)
  for pace in 8..=10 {
    tab.click("Open In {pace}")
    expect not tab.screen().contains("too large for the pasture")
  }

  tab.click("Compare")
  expect tab.count(css("#standings .overgrazes")) == 0
  for row in 1..=3 {
    expect any_year_has(tab, row, overgrazing_flag) == [false; 11]
  }
}

test "each year of the severe winter is judged by its own ten years" {
  var notebook = example_notebook()
  shares = Shares { goats: 70, sheep: 6, cattle: 12, horses: 12 }
  notebook.draft = Plan { shares, years_to_get_there: 10, hay_bought: 0 }
  tab = open_with(notebook)
  tab.click("Compare")
  expect any_year_has(tab, 4, overgrazing_flag) == List.filled_by(11, year => year <= 6)
  expect any_year_has(tab, 4, "mark")[..7] == [false; 7]
}

test "the highest lowest balance is marked, and no forced sales are if there are none" {
  tab = open_tab("/")
  tab.click("Compare")
  expect column_of(tab, "Lowest balance") == ["₮30.1m", "₮34.2m*", "₮25.4m"]
  expect column_of(tab, "Forced sales") == ["0", "0", "0"]
  expect tab.screen()
    .contains("“Leanest year” and “Years short” leave out what forced sales fetch.")
}

test "a plan that goes without keeps its figures, with its years named and its cells flagged" {
  tab = open_tab("/")
  tab.click("Compare")
  tab.click("Severe winter in year 1")
  expect column_of(tab, "Plan")
    == ["As we are Goes without in years 7–10", "More cashmere", "Sheep and hay"]
  expect column_of(tab, "Leanest year") == ["₮2.2m", "₮8.1m", "₮9.0m*"]
  expect column_of(tab, "Years short") == ["10", "6*", "10"]
  expect column_of(tab, "Lowest balance") == ["−₮20.0m", "−₮19.7m*", "−₮20.0m"]
  expect column_of(tab, "Forced sales") == ["803", "14*", "371"]
  expect column_of(tab, "Cash and herd") == ["₮213.3m", "₮411.0m*", "₮326.0m"]

  expect any_year_has(tab, 1, without_flag) == List.filled_by(11, year => year == 1)
  expect tab.count(css("#any-year td .flag")) == 1
  expect tab.texts(css("#any-year tbody tr:first-child > :nth-child(4)")) == ["₮464.7m"]
  expect tab.texts(css("#any-year .legend")).map(text => Text(text.cut(':').0))
    == ["The family goes without in those ten years"]
}

test "the plan that loses the fewest animals isn't marked if it goes without" {
  tab = open_tab("/")
  tab.click("Severe winter in year 1")
  tab.type("Share for goats", "20")
  tab.type("Hay to buy each year", "20")
  tab.click("Compare")
  expect column_of(tab, "Severe winter kills")[2..] == ["259*", "194"]
  expect column_of(tab, "Plan")[3] == "On the sliders Goes without in years 6–10"
}

test "a plan can have both flags, and nothing is marked if every plan goes without" {
  var notebook = example_notebook()
  notebook.farm.living_costs = 55_000_000
  tab = open_with(notebook)
  tab.type("Share for goats", "100")
  tab.click("Compare")
  expect tab.texts(css("#standings tbody tr:nth-child(4) :is(.overgrazes, .without)"))
    == ["Overgrazes in years 3 and 4", "Goes without in years 6–10"]
  expect tab.texts(css("#standings .without"))[..3]
    == List.filled(3, Text("Goes without in years 5–10"))
  expect tab.count(css("#standings mark")) == 0

  expect any_year_has(tab, 4, overgrazing_flag)[5] and any_year_has(tab, 4, without_flag)[5]
  expect tab.count(css("#any-year .legend")) == 2
  expect tab.count(css("#any-year td:has(.flag) mark")) == 0
}

test "only a plan that sells early names a percentage, and each column sells before its own winter" {
  untouched = open_tab("/", browser: "phone")
  untouched.click("Compare")
  tab = open_thinned_by(20)
  save_as(tab, "Sell early")
  tab.click("Compare")

  expect column_of(tab, "Pasture, hay and pace")[3]
    == "Buys 8 t, gets there in 3 years Sells 20% before a severe winter"
  expect table_rows(tab, "standings").count(row => row.contains("%")) == 1
  expect column_of(tab, "Severe winter kills")[2..] == ["187", "114*"]
  expect column_of(tab, "Herd at the end")[2..] == ["₮89.3m", "₮90.0m*"]
  expect column_of(tab, "Cash and herd")[2..] == ["₮496.8m*", "₮486.8m"]

  by_year = table_rows(tab, "any-year")[3].split_text(" | ").list()[1..]
  expect [0, 1, 2, 5, 10].map(year => by_year[year])
    == ["₮552.8m", "₮326.0m", "₮466.6m", "₮486.8m", "₮522.8m"]
  for table in ["standings", "any-year"] {
    expect table_rows(tab, table)[..3] == table_rows(untouched, table)
  }
}

test "selling early raises the lowest balance after a severe winter in year 2" {
  tab = open_thinned_by(20)
  tab.click("Compare")
  tab.click("Severe winter in year 2")
  expect column_of(tab, "Lowest balance")[2..].map(text => text.replace("*", ""))
    == ["₮1.2m", "₮5.0m"]
}
