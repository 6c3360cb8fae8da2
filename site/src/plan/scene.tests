import test_tabs { css, open_tab, role, wait }
import ../helpers { goat_notebook, mixed_notebook, open_with, ten_years_cash, winter_kills }

with test_tabs

test "the picture has the herd that's left after the autumn's sales" {
  tab = open_with(goat_notebook())
  tab.click("Year 1")
  expect tab.texts(css("#scene figcaption span"))
    == ["155 goats, 0 sheep, 0 cattle and 0 horses, on 55% of the pasture"]
  expect tab.is_visible("One figure is about 2 animals")
  expect tab.count(css(".grazer.species-goats")) == 78 and tab.count(css(".grazer")) == 78
  expect tab.count(css(".haystack")) == 1
}

test "a dzud shows its dead, and can be taken away again" {
  tab = open_with(goat_notebook())
  tab.click("Year 7")
  tab.click("Severe winter in year 1")
  expect tab.is_visible("Year 1: the dzud")
  expect tab.is_visible(
    "The severe winter kills 78 of 140 animals. They have 35% of the hay they need."
  )
  expect (tab.count(css(".grazer")), tab.count(css(".grazer.lost"))) == (70, 39)
  expect tab.count(css(".haystack")) == 0

  tab.click("No severe winter")
  expect not tab.is_visible("Year 1: the dzud") and tab.count(css(".grazer.lost")) == 0
}

test "moving the severe winter in Compare leaves the year that's looked at" {
  tab = open_tab("/")
  tab.click("Year 1")
  tab.click("Compare")
  tab.click("Severe winter in year 8")
  tab.click(role(:tab, "Plan"))
  expect tab.texts(css("#scene strong")) == ["Year 1"]
  expect (ten_years_cash(tab), winter_kills(tab)) == ("₮413.1m", "175 head")
}

test "Play goes through the years, until another year is picked" {
  tab = open_tab("/")
  tab.click("Play")
  wait(1300ms)
  expect tab.texts(css("#scene strong")) == ["Year 2"]
  tab.click("Year 8")
  wait(5s)
  expect tab.texts(css("#scene strong")) == ["Year 8"]

  tab.click("Play")
  tab.click("Pause")
  wait(5s)
  expect tab.texts(css("#scene strong")) == ["Year 1"]

  tab.click("Play")
  wait(20s)
  expect tab.texts(css("#scene strong")) == ["Year 10"] and tab.is_visible("Play")
}

test "each species has its own figures, and grass grows where none graze" {
  tab = open_with(mixed_notebook())
  expect tab.is_visible("155 goats, 145 sheep, 135 cattle and 118 horses, on 38% of the pasture")
  expect tab.is_visible("One figure is about 5 animals")
  expect ["goats", "sheep", "cattle", "horses"].map(
    name => tab.count(css(".grazer.species-{name}"))
  ) == [31, 29, 27, 24]
  expect tab.count(css(".tuft")) == 124
}

test "the caption blames the hay only for the hay" {
  var notebook = goat_notebook()
  (notebook.farm.land.pasture, notebook.farm.land.hay_cut, notebook.dzud_year) = (84, 6, 1)

  // With 80% of their grass, they lose a fifth of the way from 30% to 70%, which is 38%.
  expect open_with(notebook)
    .is_visible("The severe winter kills 53 of 140 animals. They have 100% of the hay they need.")
}

test "the focus stays on Play as it turns to Pause and back" {
  tab = open_tab("/")
  tab.focus("Year 10")
  tab.press("tab")
  tab.press("enter")
  expect tab.is_focused("Pause")
  wait(1300ms)
  tab.press("enter")
  wait(5s)
  expect tab.is_focused("Play") and tab.texts(css("#scene strong")) == ["Year 2"]

  // It turns back by itself after the last year.
  tab.press("enter")
  wait(20s)
  expect tab.is_focused("Play") and tab.texts(css("#scene strong")) == ["Year 10"]
}
