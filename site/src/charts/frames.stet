// What every chart has: a scale with its grid, and a place to plot.
import ./axes { Axis }

// What a chart measures. Its axis counts in `size`s of the values that it's given.
pub table Unit | size: Int | caption: Str {
  heads        | 1         | "Animals"
  money        | 1_000_000 | "₮ million"
  hay          | 1000      | "Tonnes"
}

// `threshold`, such as the living costs, is drawn as a dashed line.
pub view Frame(axis: Axis, unit: Unit, threshold: Int? = none, children: view()) {
  <div class="frame">
    <small class="unit">{unit.caption}</small>
    <div class="plot">
      for tick in axis.ticks() {
        <div
          class="tick"
          class.zero={tick == 0}
          style.bottom="{axis.height_of(tick)}%"
          aria-hidden="true"
        >
          <small>{(tick / unit.size).with_commas().replace("-", "−")}</small>
        </div>
      }
      children()
      if threshold is some(amount) {
        <div class="threshold" style.bottom="{axis.height_of(amount)}%"></div>
      }
    </div>
  </div>
}
