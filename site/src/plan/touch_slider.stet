// A slider that a finger can scroll over. The browser's own jumps to a finger as it lands, before
// anyone can tell whether it has come to scroll, so this one waits to see what the finger does.
import browser { TouchEvent }

// How many pixels a finger may stray, and still be tapping.
const wobble = 10.0

// `held` is the value under the finger, which hasn't been passed on.
data Landing { x: F64, y: F64, can_tap: Bool, held: Int? = none }
type Finger = off | landed(Landing) | dragging | scrolling

pub view TouchSlider(setting: Int, on.slide: Int, ...input) {
  var finger = Finger.off

  fn land(handle: EventHandle) {
    touched = browser.event_of(handle)?.as<TouchEvent>() else return
    touch = touched.changed_touches[0]

    // A touch can't be canceled while the page is still moving, and then it has come to stop that.
    @finger = :landed(Landing { x: touch.client_x, y: touch.client_y, can_tap: touched.cancelable })
  }

  fn follow(handle: EventHandle) {
    :landed(landing) = @finger else return
    touched = browser.event_of(handle)?.as<TouchEvent>() else return
    touch = touched.changed_touches[0]
    (across, down) = ((touch.client_x - landing.x).abs(), (touch.client_y - landing.y).abs())
    if max(across, down) <= wobble { return }

    if across > down and touched.touches.size == 1 {
      @finger = :dragging
      if landing.held is some(held) { on.slide(held) }
    } else {
      @finger = :scrolling
    }
  }

  fn lift() {
    if @finger is :landed(Landing { can_tap: true, held: some(held), .. }) { on.slide(held) }
    @finger = :off
  }

  // A value that isn't passed on is put back, so the thumb stays where it was.
  <input
    type="range"
    ...
    value={setting}
    on.input={match @finger {
      :off | :dragging => on.slide(value)
      :landed(landing) => @finger = :landed(Landing { ..landing, held: value })
      :scrolling => {}
    }}
    on.touchstart={land(event.handle)}
    on.touchmove={follow(event.handle)}
    on.pointercancel={if @finger != :off { @finger = :scrolling }}
    on.touchend={lift()}
    on.touchcancel={@finger = :off}
  />
}
