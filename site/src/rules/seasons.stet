// One species' year: the winter's deaths, the spring's births, and the autumn's table and market.
import ./balance_promises
import ./births { Births }
import ./farms { Stock }
import ./flocks { Flock, Heads, age_count, grown }
import ./money_promises
import ./offtake { Weights, keeps_stock, let_go }
import ./promises
import ./rates { Percent, Rounding }
import ./winters { Winter, deaths }

// `opening` and `died` have last autumn's ages, and the other flocks have this autumn's.
pub data FlockYear {
  opening: Flock,
  died: Flock,
  mothers: Heads,
  born: Heads,
  eaten: Flock,

  // Three rounds of sales, each followed by the flock that it leaves. The usual ones bring the
  // flock within its allowance, thinning comes only before a dzud, and forced ones raise money.
  usual: Flock,
  after_usual: Flock,
  thinned: Flock,
  after_thinning: Flock,
  forced: Flock,
  closing: Flock,

  allowance: Int,
}

pub fn FlockYear.planned(self) -> Flock { @usual.plus(@thinned) }
pub fn FlockYear.heads_sold(self) -> Heads { @planned().heads() + @forced.heads() }

// The parts of an animal that rounding has left over from earlier years.
pub data Remainders { deaths: Rounding = Rounding {}, births: Births = Births {} }

// Whatever this year's rounding left over has been added to what there was before.
pub spec fn Remainders.carry_on_from(
  self,
  before: Remainders,
  year: FlockYear,
  stock: Stock,
  winter: Winter,
  fed: Int,
) -> Bool {
  @deaths.carry
      == before.deaths.carry + promises.deaths_owed(
        year.opening,
        year.died,
        stock.losses,
        winter,
        promises.own_feed(stock, fed),
      )
    and @births.rounding.carry
      == before.births.rounding.carry + promises.births_owed(year, stock, winter) * 100
    and @births.daughters_ahead()
      == before.births.daughters_ahead() + promises.daughters_ahead(year)
}

// `fed` is how well the whole herd is fed, and `allowance` is the grazing that this flock has to
// fit by the end of the year. Nothing is sold by force yet, since that depends on all four species.
pub fn live_a_year(
  opening: Flock,
  stock: Stock,
  winter: Winter,
  fed: Percent,
  allowance: Int,
  thinning: Percent,
  edit remainders: Remainders,
) -> FlockYear {
  claim result.opening == opening and result.allowance == allowance
  claim result.closing == result.after_thinning and promises.heads(result.forced) == 0
  claim promises.are_kept(result, stock, winter, fed)
  claim promises.is_thinned_by(result, stock, thinning)
  claim remainders.carry_on_from(old remainders, result, stock, winter, fed)

  breeding = stock.breeding
  own_feed: Percent = if stock.feeding.hay_kilograms == 0 { 0 } else { fed }
  died = deaths(opening, stock.losses, winter, own_feed, edit remainders.deaths)
  survivors = opening.without(died)

  mothers = if breeding.has_sire(opening) { grown(survivors.females, breeding.age) } else { 0 }
  litter = remainders.births.next(mothers, breeding.rate_after(winter))
  summer = survivors.a_year_on(litter.daughters, litter.sons)

  Autumn { eaten, usual, after_usual, thinned, after_thinning } =
    autumn(summer, stock, allowance, thinning)
  FlockYear {
    opening,
    died,
    mothers,
    born: litter.heads(),
    eaten,
    usual,
    after_usual,
    thinned,
    after_thinning,
    forced: Flock {},
    closing: after_thinning,
    allowance,
  }
}

const by_head = Weights { grown: 1, young: 1 }

// The part of a FlockYear that the household and the plan decide.
data Autumn {
  eaten: Flock,
  usual: Flock,
  after_usual: Flock,
  thinned: Flock,
  after_thinning: Flock,
}

fn autumn(summer: Flock, stock: Stock, allowance: Int, thinning: Percent) -> Autumn {
  claim every age in 0..age_count {
    summer.females[age]
        == result.eaten.females[age] + result.usual.females[age] + result.after_usual.females[age]
      and summer.males[age]
        == result.eaten.males[age] + result.usual.males[age] + result.after_usual.males[age]
  }

  claim promises.spares_protected_stock(result.eaten, result.after_usual, stock)
  claim promises.spares_protected_stock(result.usual, result.after_usual, stock)
  claim promises.go_in_order(result.eaten, result.after_usual, stock.protected, stock.breeding.age)
  claim promises.go_in_order(result.usual, result.after_usual, stock.protected, stock.breeding.age)
  claim promises.feeds_the_household(result.eaten, result.usual, result.after_usual, stock)
  claim promises.sells_what_it_takes(result.usual, result.after_usual, allowance, stock)

  claim promises.leaves(result.after_usual, result.thinned, result.after_thinning)
  claim keeps_stock(result.after_usual, result.after_thinning, stock.protected, stock.breeding.age)
  claim promises.go_in_order(
    result.thinned, result.after_thinning, stock.protected, stock.breeding.age,
  )
  claim promises.thins_by(
    thinning, result.after_usual, result.thinned, result.after_thinning, stock,
  )

  var flock = summer
  eaten = let_go(edit flock, stock.household_use, by_head, stock.protected, stock.breeding.age)
  prove promises.heads(eaten) == stock.household_use
    or (promises.heads(eaten) < stock.household_use and promises.is_all_protected(flock, stock))
  usual = sell(edit flock, stock, allowance)
  after_usual = flock
  thinned = thin(edit flock, stock, thinning)
  Autumn { eaten, usual, after_usual, thinned, after_thinning: flock }
}

fn sell(edit flock: Flock, stock: Stock, allowance: Int) -> Flock {
  claim every age in 0..age_count {
    flock.females[age] == (old flock).females[age] - result.females[age]
      and flock.males[age] == (old flock).males[age] - result.males[age]
  }

  claim keeps_stock(old flock, flock, stock.protected, stock.breeding.age)
  claim promises.go_in_order(result, flock, stock.protected, stock.breeding.age)
  claim promises.sells_what_it_takes(result, flock, allowance, stock)

  excess = stock.grazing(flock) - allowance
  let_go(edit flock, excess, stock.grazing_weights(), stock.protected, stock.breeding.age)
}

// Sells `percent` of the flock, or as much of that as isn't protected.
fn thin(edit flock: Flock, stock: Stock, percent: Percent) -> Flock {
  claim promises.leaves(old flock, result, flock)
  claim keeps_stock(old flock, flock, stock.protected, stock.breeding.age)
  claim promises.go_in_order(result, flock, stock.protected, stock.breeding.age)
  claim promises.thins_by(percent, old flock, result, flock, stock)

  if percent == 0 { return Flock {} }
  let_go(edit flock, flock.percent_of_heads(percent), by_head, stock.protected, stock.breeding.age)
}

// Sells animals at `percent` of their usual prices, to raise as much of `amount` as they can.
// Returns what they fetch.
pub fn FlockYear.sell_by_force(edit self, amount: Int, percent: Percent, stock: Stock) -> Int {
  proved require promises.closes_the_year(self, stock) and promises.heads(@forced) == 0
  claim self == FlockYear { ..old self, forced: @forced, closing: @closing }
  claim promises.closes_the_year(self, stock)
  claim result == money_promises.forced_worth(@forced, stock, percent) and result >= 0
  claim balance_promises.each_fetches_something(self, stock, percent)
  claim result >= amount or balance_promises.has_given_all(self, stock, percent)
  claim if promises.heads(@forced) == 0 {
    result == 0
  } else {
    result - balance_promises.last_price(self, stock, percent) < amount
  }

  prices = Weights {
    grown: stock.trade.grown_price * percent / 100,
    young: stock.trade.young_price * percent / 100,
  }

  @forced = let_go(edit @closing, amount, prices, stock.protected, stock.breeding.age)
  prices.of(@forced, stock.breeding.age)
}
