import test_tabs { css }
import ../helpers { goat_notebook, indebted_notebook, open_with, total }
import ../rules/animals { by_species }
import ../rules/fixtures { still_farm }

with test_tabs

test "the totals with no severe winter, and then with one in year 8" {
  var notebook = goat_notebook()
  notebook.farm = still_farm()
  tab = open_with(notebook)
  expect tab.texts(css("#totals dd")) == [
    "₮133.0m", "₮13.3m a year, after costs", "₮13.3m", "Enough to live on every year",
    "–", "Pick a year above to drop one in", "140 head", "Worth ₮14.0m",
  ]

  tab.click("Severe winter in year 8")
  expect tab.is_visible("Leanest year: 8")
  expect tab.texts(css("#totals dd")) == [
    "₮112.7m", "₮11.3m a year, after costs", "₮6.3m", "Too little to live on in years 8–10",
    "70 head", "It costs ₮27.3m in cash and herd", "70 head", "Worth ₮7.0m",
  ]
}

test "the totals count all four species" {
  var notebook = goat_notebook()
  notebook.farm.stocks = by_species(_ => still_farm().stocks.goats)
  notebook.dzud_year = 8

  // It's four times the farm above.
  tab = open_with(notebook)
  expect total(tab, "The severe winter kills") == ["280 head", "It costs ₮109.2m in cash and herd"]
  expect total(tab, "Herd after ten years") == ["280 head", "Worth ₮28.0m"]
}

test "the leanest year and the short years leave out forced sales, and say so" {
  // Year 1 brings 6,840,000, and selling four goats makes that up to 7,036,000. Year 2 sells ten,
  // and year 3 the last six, so from year 4 on 80 goats bring 5,664,000 less 240,000 of interest.
  var notebook = indebted_notebook(7_000_000)
  notebook.farm.finances.most_owed = 0
  tab = open_with(notebook)
  expect tab.is_visible("Leanest year: 4")
  expect total(tab, "Leanest year") == ["₮5.4m", "Too little to live on in years 1–10"]
  expect tab.is_visible(
    "The leanest year, and the years that are short, leave out what forced sales fetch."
  )
}
