// The ways in which a plan can fail to do what the family set out to do.
import ./animals { Species }
import ./farms { Farm, Stock }
import ./seasons { FlockYear }
import ./flocks { grown }
import ./forecasts { Year, grazing, grazing_today }
import ./outlooks { Outlook }
import ./plans { YearNumber, year_count }
import ./promises { heads }

// A list has the years that it happens in. `too_large` has every year that ends with more animals
// than the pasture can feed, even those that `Outlook.overgrazing_years` excuses.
pub type Caution =
  | forced_sales(List<YearNumber>, heads: Int)
  | goes_without(List<YearNumber>, amount: Int)
  | too_large_today
  | too_large(List<YearNumber>)
  | short_of_hay(List<YearNumber>)
  | held_over_share(Species, List<YearNumber>)
  | without_sire(Species, List<YearNumber>)
  | short_of_meat(Species, List<YearNumber>)
  | none_to_graze(Species)
  | below_share(Species, Cause)
  | mild_dzud(Species)

// Why a species never fills its share.
pub type Cause = slow_breeding | sold(Sale)

pub type Sale = forced | thinning | usual

pub fn cautions(outlook: Outlook) -> List<Caution> {
  claim blame_breeding_fairly(result, outlook)

  farm = outlook.farm
  var found = cautions_about_figures(farm)
  if years_when(outlook, year => year.heads_forced() > 0) is some(years) {
    found.push(:forced_sales(years, heads: outlook.heads_forced()))
  }

  years_without = outlook.years_without()
  if not years_without.is_empty() {
    found.push(
      :goes_without(years_without, amount: outlook.years.sum(year => year.balance.gone_without))
    )
  }

  if grazing_today(farm) > farm.land.capacity() { found.push(:too_large_today) }
  if years_when(outlook, year => grazing(farm, year.closing()) > farm.land.capacity())
      is some(years) {
    found.push(:too_large(years))
  }

  // Few families have hay for a dzud, and the chart of hay already shows that.
  if years_when(outlook, year => year.winter == :ordinary and year.hay.lacking() > 0)
      is some(years) {
    found.push(:short_of_hay(years))
  }

  for species in Species.all { found.append(cautions_for(species, outlook)) }
  found
}

// Slow breeding is never blamed for a species that the plan sells, in any way or any year.
spec fn blame_breeding_fairly(found: [Caution], outlook: Outlook) -> Bool {
  every caution in found {
    if caution is :below_share(species, :slow_breeding) {
      every year in outlook.years {
        flock = year.flocks.at(species)
        heads(flock.usual) + heads(flock.thinned) + heads(flock.forced) == 0
      }
    }
  }
}

// These are the same under every plan.
pub fn cautions_about_figures(farm: Farm) -> List<Caution> {
  Species.all
    .filter(species => has_mild_dzud(farm.stocks.at(species)))
    .map(species => Caution.mild_dzud(species))
}

fn has_mild_dzud(stock: Stock) -> Bool {
  (losses, breeding) = (stock.losses, stock.breeding)
  stock.census.flock().heads() > 0
    and (losses.dzud_fed < losses.ordinary_fed
      or losses.dzud_unfed < losses.ordinary_unfed
      or breeding.rate_after_dzud > breeding.rate)
}

fn cautions_for(species: Species, outlook: Outlook) -> List<Caution> {
  claim blame_breeding_fairly(result, outlook)

  stock = outlook.farm.stocks.at(species)
  share = outlook.year(year_count).flocks.at(species).allowance
  var found = List<Caution>()
  if years_when(outlook, year => is_over(year.flocks.at(species), stock, share)) is some(years) {
    found.push(:held_over_share(species, years))
  }

  if years_when(outlook, year => lacks_sire(year.flocks.at(species), stock)) is some(years) {
    found.push(:without_sire(species, years))
  }

  if years_when(outlook, year => year.flocks.at(species).eaten.heads() < stock.household_use)
      is some(years) {
    found.push(:short_of_meat(species, years))
  }

  has_share = share > 0
  if has_share and stock.census.flock().heads() == 0 {
    found.push(:none_to_graze(species))
  } else if has_share and not reaches_share(species, outlook, share) {
    found.push(:below_share(species, why_below_share(species, outlook)))
  }

  found
}

// Slow breeding can't be blamed once any have been sold.
fn why_below_share(species: Species, outlook: Outlook) -> Cause {
  if outlook.years.any(year => year.flocks.at(species).forced.heads() > 0) {
    :sold(:forced)
  } else if outlook.years.any(year => year.flocks.at(species).thinned.heads() > 0) {
    :sold(:thinning)
  } else if outlook.years.any(year => year.flocks.at(species).usual.heads() > 0) {
    :sold(:usual)
  } else {
    :slow_breeding
  }
}

// The years that a test holds in, or none if there aren't any.
fn years_when(outlook: Outlook, holds: fn(Year) -> Bool) -> List<YearNumber>? {
  years = outlook.years.filter(holds).map(year => year.number)
  if years.is_empty() { none } else { years }
}

// On the way up to a larger share, a flock can pass the year's allowance and still fit the share.
fn is_over(flock: FlockYear, stock: Stock, share: Int) -> Bool {
  stock.grazing(flock.closing) > max(flock.allowance, share)
}

fn lacks_sire(flock: FlockYear, stock: Stock) -> Bool {
  grown(flock.opening.females, stock.breeding.age) > 0
    and not stock.breeding.has_sire(flock.opening)
}

// Whether, in any year, the flock is within one grown animal of its full share.
fn reaches_share(species: Species, outlook: Outlook, share: Int) -> Bool {
  stock = outlook.farm.stocks.at(species)
  one_more = stock.grazing_weights().grown
  outlook.years.any(year => stock.grazing(year.flocks.at(species).closing) + one_more >= share)
}
