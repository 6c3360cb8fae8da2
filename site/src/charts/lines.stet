// A chart with a line through the ten years for each plan.
import ../rules/plans { year_count }
import ../state
import ./axes { Axis, axis_for }
import ./frames { Frame, Unit }

// `values` has one for each year, and may have one for today before those.
pub data Line { key id: Int, color: Literal, is_dashed: Bool, values: List<Int> }

// The middle of one of `count` columns, as a percentage of the width. `index` counts from 0.
fn across(index: Int, count: Int) -> F64 { (F64(index) + 0.5) * 100.0 / F64(count) }

// The year that one of `count` columns stands for, which is 0 for today.
pub fn year_of(index: Int, count: Int) -> Int { index + 1 - (count - year_count) }

fn points(line: Line, axis: Axis) -> Text {
  List
    .filled_by(line.values.size, index => {
      x = across(index, line.values.size)
      "{x.to_fixed(1)},{(100.0 - axis.height_of(line.values[index])).to_fixed(1)}"
    })
    .join(" ")
}

// `tips` has a sentence for each column, which gives its figures.
pub view LineChart(lines: List<Line>, tips: List<Text>, unit: Unit, threshold: Int? = none) {
  live axis = axis_for(lines.flat_map(line => line.values) + [threshold else 0], unit.size)

  <Frame axis={@axis} unit={unit} threshold={threshold}>
    <div class="years">
      for index, tip in tips key index {
        year = year_of(index, tips.size)
        <div
          class="year"
          class.today={year == 0}
          class.dzud={state.dzud_year == year}
          role="img"
          aria-label={tip}
          data-tip={tip}
        >
          <small>
            if year == 0 { "Today" } else { "{year}" }
          </small>
        </div>
      }
    </div>
    <svg viewBox="0 0 100 100" preserveAspectRatio="none" aria-hidden="true">
      for line in lines {
        <polyline
          points={points(line, @axis)}
          class.dashed={line.is_dashed}
          style.stroke={line.color}
        />
      }
    </svg>
  </Frame>
}
