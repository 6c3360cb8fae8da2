import test_tabs { BrowserTab, css, open_blank_tab, open_tab }
import ../helpers { move_by_keys, saved_notebook }

with test_tabs

fn show_order(tab: BrowserTab) {
  tab.visit("/")
  tab.click("Your herd")
  tab.click("Land and home")
}

fn order(tab: BrowserTab) -> List<Text> { tab.texts(css(".sale-order .species")) }

test "the order of forced sales can be changed by keyboard, which keeps the focus" {
  set_time_limit(120s)
  tab = open_blank_tab()
  show_order(tab)
  expect order(tab) == ["Horses", "Cattle", "Sheep", "Goats"]
  move_by_keys(tab, "Goats", ["up", "up", "up"])
  expect order(tab) == ["Goats", "Horses", "Cattle", "Sheep"]
  expect saved_notebook(tab).farm.finances.sale_order == [:goats, :horses, :cattle, :sheep]
  expect tab.is_focused("Move Goats")
}

test "on a phone the order of forced sales is changed by tapping a handle and then its new place" {
  set_time_limit(120s)
  tab = open_blank_tab()
  tab.add_touch_screen()
  tab.resize(360, 740)
  show_order(tab)
  tab.tap("Move Horses")
  tab.tap(css(".species", text: "Sheep"))
  expect saved_notebook(tab).farm.finances.sale_order == [:cattle, :sheep, :horses, :goats]
  expect not tab.overflows_horizontally(css("html"))
}

test "a move that's under way keeps one that another tab makes meanwhile" {
  set_time_limit(120s)
  (first, second) = (open_tab("/"), open_tab("/"))
  for tab in [first, second] { show_order(tab) }
  first.focus("Move Horses")
  for key in ["space", "down"] { first.press(key) }
  move_by_keys(second, "Goats", ["up"])
  first.press("space")
  for tab in [first, second] { expect order(tab) == ["Cattle", "Horses", "Goats", "Sheep"] }
}
