import test_tabs { css }
import ../helpers { goat_notebook, open_with }
import ../rules/fixtures { still_farm }

with test_tabs

test "the totals with no severe winter, and then with one in year 8" {
  var notebook = goat_notebook()
  notebook.farm = still_farm()
  tab = open_with(notebook)
  expect tab.texts(css("#totals dd")) == [
    "₮133.0m", "₮13.3m a year, after costs", "₮13.3m", "Enough to live on every year",
    "–", "Pick a year above to drop one in", "140 head", "Worth ₮14.0m",
  ]

  tab.click("Severe winter in year 8")
  expect tab.is_visible("Leanest year: 8")
  expect tab.texts(css("#totals dd")) == [
    "₮112.7m", "₮11.3m a year, after costs", "₮6.3m", "Too little to live on in years 8–10",
    "70 head", "It costs ₮27.3m in cash and herd", "70 head", "Worth ₮7.0m",
  ]
}
