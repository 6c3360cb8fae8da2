// A chart with a stacked bar for each year. Clicking a bar looks at its year.
import ../rules/plans { YearNumber, year_count }
import ../shown
import ../state
import ./axes { Axis, axis_for }
import ./frames { Frame, Unit }

// A part whose amount is negative hangs below the zero line.
pub data Part { color: Literal, amount: Int }

// `year` is 0 for today. `dot` is a second figure, which is marked on the bar.
pub data Bar { key year: Int, parts: List<Part>, dot: Int? = none, description: Text }
  where 0 <= year <= year_count

// Where a part starts and ends, once those before it have been stacked.
fn Bar.span(self, index: Size) -> (Int, Int) {
  amount = @parts[index].amount
  start =
    @parts[..index].sum(part => if (part.amount < 0) == (amount < 0) { part.amount } else { 0 })
  (min(start, start + amount), max(start, start + amount))
}

fn axis_of(bars: [Bar], unit: Unit, threshold: Int?) -> Axis {
  var values: List<Int> = [threshold else 0]
  for bar in bars {
    values.push(bar.parts.sum(part => max(0, part.amount)))
    values.push(bar.parts.sum(part => min(0, part.amount)))
    values.push(bar.dot else 0)
  }

  axis_for(values, unit.size)
}

pub view BarChart(bars: List<Bar>, unit: Unit, threshold: Int? = none) {
  live axis = axis_of(bars, unit, threshold)

  <Frame axis={@axis} unit={unit} threshold={threshold}>
    <div class="bars">
      for bar in bars {
        if YearNumber.of(bar.year) is some(year) {
          <Column year={year} bar={bar} axis={@axis}/>
        } else {
          <div
            class="year today"
            role="img"
            aria-label={bar.description}
            data-tip={bar.description}
          >
            <Parts bar={bar} axis={@axis}/>
            <small>"Today"</small>
          </div>
        }
      }
    </div>
  </Frame>
}

// The Tab key passes these by, since the row of years above the charts does the same job.
view Column(year: YearNumber, bar: Bar, axis: Axis) {
  <button
    class="plain year"
    class.dzud={state.dzud_year == year}
    class.shown={shown.number == year}
    tabindex="-1"
    aria-label={bar.description}
    data-tip={bar.description}
    on.click={shown.look_at(year)}
  >
    <Parts bar={bar} axis={axis}/>
    <small>"{year}"</small>
  </button>
}

view Parts(bar: Bar, axis: Axis) {
  for index, part in bar.parts key index {
    // The browser can round even a part of no height up to a line that shows.
    if part.amount == 0 { continue }
    (low, high) = bar.span(index)
    <span
      class="part"
      style.background-color={part.color}
      style.bottom="{axis.height_of(low)}%"
      style.top="{100.0 - axis.height_of(high)}%"
    ></span>
  }
  if bar.dot is some(value) {
    <span class="dot" style.bottom="{axis.height_of(value)}%"></span>
  }
}
