// "Clear the animals" and "Back to the example".
import test_tabs { css, open_tab, role }
import ../helpers { goat_notebook, herd_summary, open_with, save_as, saved_notebook, shelf }
import ../rules/animals { Species }
import ../rules/farms { Census }
import ../rules/notebooks { Notebook, example_notebook }

with test_tabs

test "clearing takes the animals, household use, savings, debt and example plans, and no more" {
  tab = open_tab("/")
  tab.click("Your herd")
  tab.click("Land and home")
  tab.type("Debt today", "3,000,000")
  tab.click("Clear the animals")
  tab.click("Clear")

  var expected = example_notebook()
  (expected.farm.finances.savings, expected.farm.finances.debt) = (0, 0)
  for species in Species.all {
    expected.farm.stocks.at(species).census = Census { females: [0; 6], males: [0; 6] }
    expected.farm.stocks.at(species).household_use = 0
  }

  expect saved_notebook(tab) == Notebook { ..expected, plans: [], opened: none }
}

test "clearing keeps the family's own plans, and charges it for no meat" {
  tab = open_tab("/")
  tab.click("Open More cashmere")
  tab.type("Hay to buy each year", "5")
  tab.click("Save changes")
  tab.type("Hay to buy each year", "6")
  save_as(tab, "Mine")

  before = saved_notebook(tab)
  tab.click("Your herd")
  tab.click("Clear the animals")
  expect tab.is_visible(
    "Every count, all household use, the savings and the debt go to 0, ready for your own, and the example’s plans are removed unless you’ve changed them. Your other plans, the other figures and the sliders stay."
  )
  tab.click("Cancel")
  expect saved_notebook(tab) == before

  tab.click("Clear the animals")
  tab.click("Clear")
  for species in Species.all.reversed() {
    tab.click(role(:tab, species.title))
    expect tab.value("Household use each year") == "0"
  }

  tab.type("Females aged 2", "200")
  tab.type("Males aged 2", "10")
  tab.click(role(:tab, "Plan"))
  expect shelf(tab) == ["More cashmere", "Mine"]
  expect tab.value("Hay to buy each year") == "6"
  expect tab.has_text(css("#warnings"), "You have no sheep")
  expect not tab.has_text(css("#warnings"), "household")

  // The costs are 210 goats' upkeep at 9,000, and 6 tonnes at 380,000.
  tab.click("Year 1")
  expect tab.texts(css("#cash li")).has("Costs −₮4.2m")
}

test "clearing the animals and going back to the example both ask first" {
  tab = open_with(goat_notebook())
  tab.click("Your herd")
  tab.click("Clear the animals")
  tab.press("escape")
  expect herd_summary(tab) == "140 animals, on 53% of the pasture"

  tab.click("Clear the animals")
  tab.click("Clear")
  expect herd_summary(tab) == "0 animals, on 0% of the pasture" and tab.value("Breeding age") == "2"

  tab.click("Back to the example")
  tab.click("Replace")
  expect herd_summary(tab) == "604 animals, on 100% of the pasture"
}
