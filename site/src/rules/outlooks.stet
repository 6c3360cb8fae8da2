// A plan's ten years, with the totals that plans are judged by.
import ./farms { Farm }
import ./forecasts { Herd, Year, counted_herd, forecast, grazing, grazing_today }
import ./herd_promises
import ./marks { Faults }
import ./money { Cash, herd_worth }
import ./money_promises
import ./plans { Plan, YearNumber, year_count }

pub data Outlook { farm: Farm, plan: Plan, years: List<Year> } where years.size == year_count

pub fn outlook_for(farm: Farm, plan: Plan, dzud_year: YearNumber?) -> Outlook {
  claim result.farm == farm and result.plan == plan
  claim result.years == forecast(farm, plan, dzud_year)

  Outlook { farm, plan, years: forecast(farm, plan, dzud_year) }
}

pub fn Outlook.year(self, number: YearNumber) -> read Year { @years[number - 1] }
pub fn Outlook.cash_in(self, number: YearNumber) -> read Cash { @years[number - 1].cash }

// Today's herd, and then the herd at the end of each year.
pub fn Outlook.herds(self) -> List<Herd> {
  var herds: List<Herd> = [counted_herd(@farm)]
  for year in @years { herds.push(year.closing()) }
  herds
}

pub fn Outlook.total_cash(self) -> Int {
  claim result == @years.sum(year => money_promises.net(year.cash))

  @years.sum(year => year.cash.net())
}

// Of years that are equally lean, it's the first.
pub fn Outlook.leanest_year(self) -> YearNumber {
  claim every at, year in @years {
    least = money_promises.unforced(@years[result - 1].cash)
    if at < result - 1 {
      money_promises.unforced(year.cash) > least
    } else {
      money_promises.unforced(year.cash) >= least
    }
  }

  var leanest: YearNumber = 1
  for number in 2..=year_count {
    if @cash_in(number).unforced() < @cash_in(leanest).unforced() { leanest = number }
  }

  leanest
}

// The years whose cash, without forced sales, doesn't cover the family's living costs.
pub fn Outlook.short_years(self) -> List<YearNumber> {
  @years.filter(year => year.cash.unforced() < @farm.living_costs).map(year => year.number)
}

// The years that count against a plan for leaving more animals than the pasture can feed. A herd
// that's too large today is excused before the plan's chosen year, if it doesn't grow.
pub fn Outlook.overgrazing_years(self) -> List<YearNumber> {
  claim result
    == @years.filter(year => herd_promises.overgrazes(year, @farm, @plan)).map(year => year.number)

  @years.filter(year => overgrazes_in(year, @farm, @plan)).map(year => year.number)
}

fn overgrazes_in(year: Year, farm: Farm, plan: Plan) -> Bool {
  claim result == herd_promises.overgrazes(year, farm, plan)

  (left, today) = (grazing(farm, year.closing()), grazing_today(farm))
  left > farm.land.capacity() and (year.number >= plan.years_to_get_there or left > today)
}

pub fn Outlook.faults(self) -> Faults {
  claim result.overgrazes == any year in @years { herd_promises.overgrazes(year, @farm, @plan) }
  claim result.goes_without == any year in @years { year.balance.gone_without > 0 }

  Faults {
    overgrazes: not @overgrazing_years().is_empty(),
    goes_without: not @years_without().is_empty(),
  }
}

// Today's balance doesn't count, since it's the same under every plan.
pub fn Outlook.lowest_balance(self) -> Int {
  claim every year in @years { result <= year.balance.closing }
  claim any year in @years { result == year.balance.closing }

  @years.map(year => year.balance.closing).min() else panic("there are ten years")
}

pub fn Outlook.heads_forced(self) -> Int { @years.sum(year => year.heads_forced()) }

// The years in which the family goes without.
pub fn Outlook.years_without(self) -> List<YearNumber> {
  @years.filter(year => year.balance.gone_without > 0).map(year => year.number)
}

pub fn Outlook.dzud(self) -> read Year? { @years.first_where(year => year.winter == :dzud) }

pub fn Outlook.final_heads(self) -> Int {
  @year(year_count).flocks.sum(flock => flock.closing.heads())
}

pub fn Outlook.final_worth(self) -> Int {
  claim result == money_promises.closing_worth(@years[year_count - 1], @farm)

  herd_worth(@year(year_count).closing(), @farm)
}

// Cash alone would flatter a plan that sells off the herd, so this adds what's left of it.
pub fn Outlook.cash_and_herd(self) -> Int {
  claim result
    == @years.sum(year => money_promises.net(year.cash))
      + money_promises.closing_worth(@years[year_count - 1], @farm)

  @total_cash() + @final_worth()
}
