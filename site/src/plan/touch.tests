// The sliders on a phone, where they span the screen and a swipe can hardly miss them.
import test_tabs { BrowserTab, css, open_blank_tab }
import ../helpers { thinning_slider }

with test_tabs

const sliders: List<Text> = [
  "Share for goats", "Share for sheep", "Share for cattle", "Share for horses",
  "Years to get there", "Hay to buy each year", thinning_slider,
]

fn open_on_a_phone() -> BrowserTab {
  tab = open_blank_tab()
  tab.add_touch_screen()
  tab.resize(390, 800)
  tab.visit("/")
  tab
}

// The point that's this part of the way along a slider.
fn along(tab: BrowserTab, slider: Str, part: F64) -> (F64, F64) {
  box = tab.bounding_box(slider)
  (box.width * part, box.height / 2.0)
}

fn expect_sheep_and_hay(tab: BrowserTab) {
  expect tab.texts(css(".slider b")) == ["40%", "36%", "12%", "12%", "3 years", "8 t", "0%"]
  expect sliders.map(slider => tab.value(slider)) == ["40", "36", "12", "12", "3", "8", "0"]
  expect tab.texts(css("#totals dd"))[0] == "₮407.5m"
  expect tab.is_disabled("Save changes")
}

test "a swipe up from any slider scrolls the page, and leaves the plan as it was" {
  set_time_limit(120s)
  tab = open_on_a_phone()
  for slider in sliders {
    (x, y) = along(tab, slider, 0.85)
    tab.finger_down(slider, x, y)
    top = tab.bounding_box(slider).y
    tab.finger_move(slider, x, y - 120.0)
    tab.finger_up()
    expect tab.bounding_box(slider).y < top - 50.0
    expect_sheep_and_hay(tab)
  }

  tab.reload()
  expect_sheep_and_hay(tab)

  (x, y) = along(tab, sliders[0], 0.4)
  tab.finger_down(sliders[0], x, y)
  tab.finger_move(sliders[0], along(tab, sliders[0], 1.0).0, y)
  tab.finger_up()
  expect tab.texts(css(".slider b"))[0] == "100%"
}
