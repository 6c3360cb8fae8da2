import test_tabs { css, open_tab, role }
import ./helpers { goat_notebook, open_with, table_rows }
import ./rules/farms { Farm }
import ./rules/fixtures { goat_plan, largest_farm }
import ./rules/notebooks { Notebook, longest_name }
import ./rules/outlooks { outlook_for }
import ./rules/plans { Plan }
import ./words

with test_tabs

test "the example says that it's made up, until a figure is changed" {
  tab = open_tab("/")
  tab.click("enter your own herd")
  tab.type("Females aged 1", "5")
  tab.click("How it works")
  expect tab.is_visible("How a year is worked out") and not tab.is_visible("enter your own herd")
}

test "every screen fits a phone" {
  set_time_limit(120s)
  tab = open_tab("/")
  tab.resize(360, 740)
  for screen in Screen.all {
    tab.click(role(:tab, screen.title))
    expect not tab.overflows_horizontally(css("html"))
  }
}

test "the longest names fit a phone, and leave room for the figures beside them" {
  set_time_limit(120s)
  var notebook = goat_notebook()
  notebook.farm.land.pasture = each(200, 10)  // On the smaller pasture, each is said to overgraze.
  for piece in ["W", "Ж", "Хонь өвс. ", "a b "] {
    notebook.save_as(piece.repeat(longest_name / piece.char_count()))
  }

  tab = open_with(notebook)
  tab.resize(360, 740)
  for screen in [Screen.plan, Screen.compare] {
    tab.click(role(:tab, screen.title))
    expect not tab.overflows_horizontally(css("html"))
  }

  // The names stay put while the figures scroll, so they mustn't take more than half the screen.
  for name in tab.bounding_boxes(css("tbody tr > :first-child")) { expect name.width <= 180.0 }
}

test "every screen can be drawn with no animals at all" {
  var notebook = goat_notebook()
  notebook.farm.clear_animals()
  notebook.dzud_year = 1
  tab = open_with(notebook)
  expect tab.is_visible(
    "The severe winter kills 0 of 0 animals. They have 100% of the hay they need."
  )
  for screen in Screen.all { tab.click(role(:tab, screen.title)) }
}

test "clicking and typing at random breaks nothing" {
  set_time_limit(120s)
  tab = open_tab("/")
  tab.click(role(:tab, each("Your herd", "Plan", "Compare")))
  tab.run_random_steps(60)
}

test "the plan and the comparison can be drawn for any figures" (farm: Farm, draft: Plan) {
  set_time_limit(120s)
  tab = open_with(Notebook { farm, draft, dzud_year: draft.years_to_get_there })
  expect tab.count(css("#sales tbody button")) == 10
  tab.click("Compare")
  expect tab.count(css("polyline")) == 2
}

test "the largest figures can be drawn, and come to the same total on the page" {
  set_time_limit(120s)
  (farm, draft) = (largest_farm(1, 20.0), Plan { ..goat_plan, years_to_get_there: 10 })
  total = words.millions(outlook_for(farm, draft, 10).total_cash())
  tab = open_with(Notebook { farm, draft, dzud_year: 10 })
  expect tab.texts(css("#totals dd"))[0] == total
  tab.click("Compare")
  expect table_rows(tab, "standings")[0].contains(total)
}
