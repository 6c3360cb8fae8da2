// The sliders on a phone, where they span the screen and a swipe can hardly miss them.
import test_tabs { BrowserTab, css, open_blank_tab, role }
import ../helpers { saved_notebook, sliders, storage_key, ten_years_cash }

with test_tabs

fn open_on_a_phone() -> BrowserTab {
  tab = open_blank_tab()
  tab.add_touch_screen()
  tab.resize(390, 800)
  tab.visit("/")
  tab
}

// The point that's this part of the way along a slider.
fn along(tab: BrowserTab, slider: Str, part: F64) -> (F64, F64) {
  box = tab.bounding_box(slider)
  (box.width * part, box.height / 2.0)
}

fn expect_sheep_and_hay(tab: BrowserTab) {
  expect tab.texts(css(".slider b")) == ["40%", "36%", "12%", "12%", "3 years", "8 t", "0%"]
  expect sliders.map(slider => tab.value(slider)) == ["40", "36", "12", "12", "3", "8", "0"]
  expect ten_years_cash(tab) == "₮407.5m"
  expect tab.is_disabled("Save changes")
}

test "a swipe up from any slider scrolls the page, and leaves the plan as it was" {
  set_time_limit(120s)
  tab = open_on_a_phone()
  for slider in sliders {
    (x, y) = along(tab, slider, 0.85)
    tab.finger_down(slider, x, y)
    top = tab.bounding_box(slider).y
    tab.finger_move(slider, x, y - 120.0)
    tab.finger_up()
    expect tab.bounding_box(slider).y < top - 50.0
    expect_sheep_and_hay(tab)
  }

  tab.reload()
  expect_sheep_and_hay(tab)

  (x, y) = along(tab, sliders[0], 0.4)
  tab.finger_down(sliders[0], x, y)
  tab.finger_move(sliders[0], along(tab, sliders[0], 1.0).0, y)
  tab.finger_up()
  expect tab.texts(css(".slider b"))[0] == "100%"
}

// All that a gesture could change: the thumbs, the figures beside them and what's saved.
fn plan_in(tab: BrowserTab) -> (List<Text>, List<Text>, Text?) {
  thumbs = sliders.map(slider => tab.value(slider))
  (thumbs, tab.texts(css(".slider b")), tab.stored(:local, storage_key))
}

test "these tests try every slider that the page has" {
  tab = open_on_a_phone()
  for screen in ["Your herd", "Plan", "Compare", "How it works"] {
    tab.click(role(:tab, screen))
    expect tab.count(css("input[type=range]")) == if screen == "Plan" { sliders.size } else { 0 }
  }
}

// How far along the slider each swipe begins, and the points that it goes through, in pixels from
// there. At 0.4 it's on the thumb of the goats and of the hay.
const swipes: List<(F64, List<(F64, F64)>)> = [
  (0.4, [(-70.0, -80.0)]),
  (0.95, [(0.0, -60.0), (-120.0, 0.0)]),
  (0.55, [(7.0, 0.0), (9.0, -90.0)]),
  (0.02, [(0.0, 60.0)]),
  (0.7, [(50.0, 50.0)]),
]

test "no swipe that sets off up or down changes the plan, even while the finger is down" {
  set_time_limit(120s)
  (tab, slider) = (open_on_a_phone(), each(sliders))
  before = plan_in(tab)
  for (start, points) in swipes {
    (x, y) = along(tab, slider, start)
    tab.finger_down(slider, x, y)
    for (across, down) in points {
      expect plan_in(tab) == before
      tab.finger_move(slider, x + across, y + down)
    }

    tab.finger_up()
    expect plan_in(tab) == before
  }
}

type Accident = interrupted | pinching | during_a_scroll

test "a touch changes no plan if it's interrupted, is part of a pinch or lands on a moving page" {
  set_time_limit(120s)
  (tab, slider) = (open_on_a_phone(), sliders[0])
  (before, (x, y)) = (plan_in(tab), along(tab, slider, 0.7))
  match each(Accident.all) {
    :interrupted => {
      tab.finger_down(slider, x, y)
      tab.cancel_touch()
    }
    :pinching => {
      tab.finger_down(slider, x, y)
      tab.finger_down(css(".rested"), 20.0, 5.0, finger: 2)
      tab.finger_move(slider, x + 60.0, y)
      for finger in [1, 2] { tab.finger_up(finger: finger) }
    }
    :during_a_scroll => {
      tab.finger_down(css(".rested"), 20.0, 5.0, finger: 2)
      tab.finger_move(css(".rested"), 20.0, -60.0, finger: 2)
      tab.finger_down(slider, x, y)
      for finger in [1, 2] { tab.finger_up(finger: finger) }
    }
  }

  expect plan_in(tab) == before
  tab.press_in(slider, "right")
  expect saved_notebook(tab).draft.shares.goats == 41
}

type Way = drag | tap | mouse | keys

test "after a swipe, a sideways drag, a tap, the mouse and the keys each set any slider" {
  set_time_limit(120s)
  (tab, way) = (open_on_a_phone(), each(Way.all))
  for at, slider in sliders {
    ((x, y), end) = (along(tab, slider, 0.5), along(tab, slider, 0.99).0)
    tab.finger_down(slider, x, y)
    tab.finger_move(slider, x, y - 40.0)
    tab.finger_up()
    match way {
      :drag | :tap => {
        tab.finger_down(slider, if way == :drag { x } else { end - 3.0 }, y)
        tab.finger_move(slider, end, y + 4.0)
        if way == :tap { tab.finger_up() }
      }
      :mouse => {
        tab.point_at(slider, end, y)
        tab.pointer_down()
        tab.pointer_up()
      }
      :keys => tab.press_in(slider, "end")
    }

    // A drag shows its value before the finger lifts.
    expect tab.texts(css(".slider b"))[at]
      == ["100%", "100%", "100%", "100%", "10 years", "20 t", "100%"][at]
    if way == :drag { tab.finger_up() }
  }
}

test "a slider that was swiped over still follows the plan" {
  set_time_limit(120s)
  tab = open_on_a_phone()
  for slider in sliders {
    (x, y) = along(tab, slider, 0.85)
    tab.finger_down(slider, x, y)
    tab.finger_move(slider, x, y - 40.0)
    tab.finger_up()
  }

  tab.tap("Open More cashmere")
  expect sliders.map(slider => tab.value(slider)) == ["62", "12", "12", "14", "3", "0", "0"]
}
