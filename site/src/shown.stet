// The year that the picture, the charts' keys and the count show, and Play, which steps through all
// ten.
import ./rules/plans { YearNumber, year_count }
import ./state

// At first it's the year when the plan gets there.
pub var number: YearNumber = state.draft.years_to_get_there

pub live year = state.outlook.year(@number)

pub fn look_at(picked: YearNumber) {
  play.stop()
  @number = picked
}

pub action play() {
  skip if running

  for next in 1..=year_count {
    @number = next
    await sleep(if state.dzud_year == next { 2400ms } else { 1200ms })
  }
}
