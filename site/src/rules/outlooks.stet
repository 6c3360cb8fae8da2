// A plan's ten years, with the totals that plans are judged by.
import ./farms { Farm }
import ./forecasts { Herd, Year, counted_herd, forecast }
import ./money { Cash, cash_for, herd_worth }
import ./plans { Plan, YearNumber, year_count }

pub data Outlook { farm: Farm, years: List<Year>, cash: List<Cash> }
  where years.size == year_count and cash.size == year_count

pub fn outlook_for(farm: Farm, plan: Plan, dzud_year: YearNumber?) -> Outlook {
  years = forecast(farm, plan, dzud_year)
  cash = years.map(year => cash_for(year, farm))
  Outlook { farm, years, cash }
}

pub fn Outlook.year(self, number: YearNumber) -> read Year { @years[number - 1] }
pub fn Outlook.cash_in(self, number: YearNumber) -> read Cash { @cash[number - 1] }

// Today's herd, and then the herd at the end of each year.
pub fn Outlook.herds(self) -> List<Herd> {
  var herds: List<Herd> = [counted_herd(@farm)]
  for year in @years { herds.push(year.closing()) }
  herds
}

pub fn Outlook.total_cash(self) -> Int { @cash.sum(cash => cash.net()) }

// Of years that are equally lean, it's the first.
pub fn Outlook.leanest_year(self) -> YearNumber {
  var leanest: YearNumber = 1
  for number in 2..=year_count {
    if @cash_in(number).net() < @cash_in(leanest).net() { leanest = number }
  }

  leanest
}

// The years whose cash doesn't cover the family's living costs.
pub fn Outlook.short_years(self) -> List<YearNumber> {
  @years.map(year => year.number).filter(number => @cash_in(number).net() < @farm.living_costs)
}

pub fn Outlook.dzud(self) -> read Year? { @years.first_where(year => year.winter == :dzud) }

pub fn Outlook.final_heads(self) -> Int {
  @year(year_count).flocks.sum(flock => flock.closing.heads())
}

pub fn Outlook.final_worth(self) -> Int { herd_worth(@year(year_count).closing(), @farm) }

// Cash alone would flatter a plan that sells off the herd, so this adds what's left of it.
pub fn Outlook.cash_and_herd(self) -> Int { @total_cash() + @final_worth() }
