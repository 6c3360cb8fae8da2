import test_tabs { BrowserTab, css, open_tab, role }
import ../helpers {
  enter_under, goat_notebook, indebted_notebook, ledger_of, move_by_keys, numbers_in, open_with,
  saved_notebook, table_rows, ten_years_cash, winter_kills,
}
import ../rules/farms { Farm }
import ../rules/finances { Finances }
import ../rules/fixtures { goat_farm, still_farm }
import ../rules/notebooks { Notebook, example_notebook }

with test_tabs

fn warnings_for(farm: Farm) -> List<Text> {
  open_with(Notebook { ..goat_notebook(), farm }).texts(css("#warnings li"))
}

test "a plan that works has no warnings, even with too little hay for a dzud" {
  tab = open_with(goat_notebook())
  tab.click("Severe winter in year 2")
  expect tab.count(css("#warnings li")) == 0

  tab.type("Share for horses", "10")
  expect tab.texts(css("#warnings li"))
    == ["You have no horses, so their share goes ungrazed. Plans don’t buy animals."]
}

test "protected stock that's too much for the pasture" {
  var farm = still_farm()
  farm.land.pasture = 139
  expect warnings_for(farm) == [
    "The herd is too large for the pasture in years 1–10, so it goes into the next winter thin.",
    "Goats stay above their share in years 1–10, because only protected stock is left.",
  ]
}

test "too little hay, too little meat and too few births" {
  var farm = still_farm()
  farm.land.pasture = 1000
  farm.land.hay_cut = 1
  farm.stocks.goats.household_use = 1
  expect warnings_for(farm) == [
    "The hay doesn’t last even an ordinary winter in years 1–10.",
    "Too few goats can be spared for the household in years 1–10. Buying the rest counts as a cost.",
    "Goats don’t breed fast enough to fill their share in these ten years.",
  ]
}

test "no sire until a young male has grown up" {
  var farm = goat_farm
  farm.stocks.goats.census.males = [20, 0, 0, 0, 0, 0]
  expect warnings_for(farm)
    == ["Goats have no male of breeding age, so none are born in years 1 and 2."]
}

test "a herd that's too large today, though the first autumn's sales make it fit" {
  // The goats graze 105 sheep units, and have all the hay that they need.
  var notebook = goat_notebook()
  (notebook.farm.land.pasture, notebook.draft.shares.goats) = (70, 100)
  tab = open_with(notebook)

  // That's 13.4% of 140, where the figure for full hay is 10%.
  expect ledger_of(tab, :goats).died == 19
  expect tab.texts(css("#warnings li"))
    == ["Today’s herd is too large for the pasture, so it goes into the first winter thin."]
}

fn warnings_on(tab: BrowserTab, screen: Str) -> List<Text> {
  tab.click(role(:tab, screen))
  tab.texts(css("#warnings li"))
}

test "a severe winter that's milder than an ordinary one is taken as entered, with a warning" {
  (tab, screen) = (open_tab("/"), each("Plan", "Compare"))
  enter_under(tab, "Sheep", "Severe winter, full hay", "2")
  expect saved_notebook(tab).farm.stocks.sheep.losses.dzud_fed == 2
  expect warnings_on(tab, screen) == [
    "Your figures for sheep make a severe winter milder than an ordinary one, with fewer lost or more young raised. They’re used as you entered them.",
  ]

  enter_under(tab, "Sheep", "Severe winter, full hay", "3")
  expect warnings_on(tab, screen) == []

  enter_under(tab, "Goats", "The same, after a severe winter", "66")
  tab.click(role(:tab, screen))
  tab.click("No severe winter")
  expect warnings_on(tab, screen).map(text => Text(text.cut_text(" make").0))
    == ["Your figures for goats"]
}

// README.md gives this as a limit.
test "a mild severe winter is judged as typed, though the figure counts as the one for full hay" {
  tab = open_tab("/")
  for (typed, is_warned) in [("10", true), ("16", false)] {
    enter_under(tab, "Goats", "Severe winter, no hay", typed)
    expect warnings_on(tab, "Plan").any(text => text.contains("severe winter milder")) == is_warned
    expect (ten_years_cash(tab), winter_kills(tab)) == ("₮423.9m", "129 head")
  }
}

fn money_warnings(tab: BrowserTab) -> List<Text> {
  warnings_on(tab, "Plan")
    .filter(text => text.starts_with("The money") or text.starts_with("The family"))
}

fn open_after_early_dzud() -> BrowserTab {
  tab = open_tab("/")
  expect money_warnings(tab) == []
  tab.click("Severe winter in year 1")
  tab
}

test "forced sales are warned of, and selling the goats first leaves the family to go without" {
  set_time_limit(120s)
  tab = open_after_early_dzud()
  expect money_warnings(tab)
    == ["The money runs out, and 371 head are sold by force in years 2–10."]

  for name in ["Your herd", "Land and home"] { tab.click(name) }
  move_by_keys(tab, "Goats", ["up", "up", "up"])
  expect money_warnings(tab)[1].ends_with(" in years 4–10, when it can borrow and sell no more.")
}

test "going without is warned of with its total" {
  tab = open_after_early_dzud()
  tab.click("Open As we are")
  expect money_warnings(tab) == [
    "The money runs out, and 803 head are sold by force in years 2–10.",
    "The family goes without ₮69.7m in years 7–10, when it can borrow and sell no more.",
  ]
}

test "if a forced sale fetches nothing there's none, and the family goes without" {
  tab = open_after_early_dzud()
  enter_under(tab, "Land and home", "A forced sale fetches", "0")
  expect money_warnings(tab)
    == ["The family goes without ₮13.1m in years 2–4, when it can borrow and sell no more."]
}

test "a small sum that's gone without isn't rounded to nothing" {
  // The goats bring 7,080,000 a year.
  var notebook = indebted_notebook(7_080_001)
  notebook.farm.finances = Finances { forced_price: 0 }
  expect money_warnings(open_with(notebook))
    == ["The family goes without ₮10 in years 1–10, when it can borrow and sell no more."]
}

// The warnings that a species doesn't fill its share.
fn share_warnings(tab: BrowserTab) -> List<Text> {
  warnings_on(tab, "Plan").filter(text => text.contains("fill their share"))
}

test "slow breeding isn't blamed for the share of a species that's sold by force" {
  (living_costs, warning) = each(
    (0, "Goats don’t breed fast enough to fill their share in these ten years."),
    (10_000_000, "Goats don’t fill their share in these ten years, and some are sold by force."),
  )
  expect share_warnings(open_with(indebted_notebook(living_costs))) == [warning]
}

test "slow breeding isn't blamed for the share of a species that's sold before a severe winter" {
  // One percent of the 100 goats is sold, unless the winter is too soon for that.
  (dzud_year, warning) = each(
    (1, "Goats don’t breed fast enough to fill their share in these ten years."),
    (
      2,
      "Goats don’t fill their share in these ten years, and some are sold before the severe winter.",
    ),
  )
  var notebook = indebted_notebook(0)
  (notebook.draft.thinning, notebook.dzud_year) = (1, dzud_year)
  expect share_warnings(open_with(notebook)) == [warning]
}

test "slow breeding isn't blamed for the share of a species that's sold to keep to the pace" {
  tab = open_tab("/")
  tab.click("Open More cashmere")
  tab.type("Years to get there", "10")
  for year in [10, 9] {
    tab.click("Severe winter in year {year}")
    expect share_warnings(tab)
      == ["Goats don’t fill their share in these ten years, and some are sold to keep to the pace."]
  }

  enter_under(tab, "Land and home", "Living costs each year", "0")
  tab.click(role(:tab, "Plan"))
  tab.type("Share for horses", "100")
  tab.type("Years to get there", "1")
  tab.click("No severe winter")
  expect table_rows(tab, "sales").map(row => numbers_in(row)[4]) == List.filled(10, 0)
  expect share_warnings(tab)
    == ["Horses don’t breed fast enough to fill their share in these ten years."]
}

test "a forced or an early sale is named ahead of the pace" {
  var notebook = example_notebook()
  _ = notebook.open("More cashmere")
  (notebook.draft.years_to_get_there, notebook.dzud_year) = (10, 10)
  (thinning, living_costs, ending) = each(
    (5, 0, "some are sold before the severe winter."),
    (5, 70_000_000, "some are sold by force."),
  )
  (notebook.draft.thinning, notebook.farm.living_costs) = (thinning, living_costs)
  tab = open_with(notebook)
  expect numbers_in(table_rows(tab, "sales")[0])[1] > 0
  expect share_warnings(tab) == ["Goats don’t fill their share in these ten years, and {ending}"]
}
