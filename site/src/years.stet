// Two rows of ten buttons: one picks the year to look at, and the other the year of the dzud.
import icons { Icon }
import ./rules/plans { YearNumber, year_count }
import ./shown
import ./state

pub view YearPicker() {
  <div class="picker" role="group" aria-label="The year to look at">
    <span class="label">"Look at year"</span>
    for year in 1..=year_count {
      <button
        aria-label="Year {year}"
        aria-pressed={shown.number == year}
        on.click={shown.look_at(year)}
      >
        "{year}"
      </button>
    }
    // Play and Pause are one button, so that it keeps the focus.
    <button
      class="last"
      on.click={if shown.play.running { shown.look_at(shown.number) } else { shown.play() }}
    >
      if shown.play.running {
        <Icon name={icons.pause}/>"Pause"
      } else {
        <Icon name={icons.play}/>"Play"
      }
    </button>
  </div>
}

pub view DzudPicker(on.pick: YearNumber?) {
  <div class="picker dzud" role="group" aria-label="The year of the severe winter">
    <span class="label">"Severe winter in"</span>
    for year in 1..=year_count {
      <button
        aria-label="Severe winter in year {year}"
        aria-pressed={state.dzud_year == year}
        on.click={on.pick(year)}
      >
        if state.dzud_year == year { <Icon name={icons.snowflake}/> }
        "{year}"
      </button>
    }
    <button
      class="last"
      aria-label="No severe winter"
      aria-pressed={state.dzud_year is none}
      on.click={on.pick(none)}
    >
      "None"
    </button>
  </div>
}
