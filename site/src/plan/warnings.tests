import test_tabs { css }
import ../helpers { goat_notebook, ledger_of, open_with }
import ../rules/farms { Farm }
import ../rules/fixtures { goat_farm, still_farm }
import ../rules/notebooks { Notebook }

with test_tabs

fn warnings_for(farm: Farm) -> List<Text> {
  open_with(Notebook { ..goat_notebook(), farm }).texts(css("#warnings li"))
}

test "a plan that works has no warnings, even with too little hay for a dzud" {
  tab = open_with(goat_notebook())
  tab.click("Severe winter in year 2")
  expect tab.count(css("#warnings li")) == 0

  tab.type("Share for horses", "10")
  expect tab.texts(css("#warnings li"))
    == ["You have no horses, so their share goes ungrazed. Plans don’t buy animals."]
}

test "protected stock that's too much for the pasture" {
  var farm = still_farm()
  farm.land.pasture = 139
  expect warnings_for(farm) == [
    "The herd is too large for the pasture in years 1–10, so it goes into the next winter thin.",
    "Goats stay above their share in years 1–10, because only protected stock is left.",
  ]
}

test "too little hay, too little meat and too few births" {
  var farm = still_farm()
  farm.land.pasture = 1000
  farm.land.hay_cut = 1
  farm.stocks.goats.household_use = 1
  expect warnings_for(farm) == [
    "The hay doesn’t last even an ordinary winter in years 1–10.",
    "Too few goats can be spared for the household in years 1–10. Buying the rest counts as a cost.",
    "Goats don’t breed fast enough to fill their share in these ten years.",
  ]
}

test "no sire until a young male has grown up" {
  var farm = goat_farm
  farm.stocks.goats.census.males = [20, 0, 0, 0, 0, 0]
  expect warnings_for(farm)
    == ["Goats have no male of breeding age, so none are born in years 1 and 2."]
}

test "a herd that's too large today, though the first autumn's sales make it fit" {
  // The goats graze 105 sheep units, and have all the hay that they need.
  var notebook = goat_notebook()
  (notebook.farm.land.pasture, notebook.draft.shares.goats) = (70, 100)
  tab = open_with(notebook)

  // That's 13.4% of 140, where the figure for full hay is 10%.
  expect ledger_of(tab, :goats)[2] == 19
  expect tab.texts(css("#warnings li"))
    == ["Today’s herd is too large for the pasture, so it goes into the first winter thin."]
}
