// What the family means to do: how to share the pasture, how soon, how much hay to buy, and how
// much to sell before a dzud.
import json { Json }
import ./animals { BySpecies, Species }
import ./rates { Percent }

// How far ahead a plan is followed.
pub const year_count = 10

// Years count from 1, which begins with the coming winter.
pub type YearNumber = Int where 1 <= it <= year_count

pub type Tonnes = Int where 0 <= it <= 1000, "Enter a whole number from 0 to 1,000."

// Each species' share of the pasture. Whatever is left over is rested.
pub data Shares is Json { goats: Percent, sheep: Percent, cattle: Percent, horses: Percent }
  where goats + sheep + cattle + horses <= 100

// `thinning` is how much of each species is sold, on top of the usual sales, in the autumn before a
// dzud.
pub data Plan is Json {
  shares: Shares,
  years_to_get_there: YearNumber,
  hay_bought: Tonnes,
  thinning: Percent = 0,
}

pub fn Shares.at(self, species: Species) -> Percent {
  match species {
    :goats => @goats
    :sheep => @sheep
    :cattle => @cattle
    :horses => @horses
  }
}

pub fn Shares.rested(self) -> Percent { 100 - @goats - @sheep - @cattle - @horses }

// Other claims read the shares through these two functions, so they wouldn't notice a slip in them.
pub proof fn each_species_has_its_own_share(shares: Shares) {
  claim shares.at(:goats) == shares.goats and shares.at(:sheep) == shares.sheep
  claim shares.at(:cattle) == shares.cattle and shares.at(:horses) == shares.horses
  claim shares.goats + shares.sheep + shares.cattle + shares.horses + shares.rested() == 100
}

// Gives one species a new share. It takes rested pasture first, and then takes from the other
// species in proportion to what they have.
pub fn Shares.slide(self, species: Species, percent: Percent) -> Shares {
  claim result.at(species) == percent
  claim every other: Species { other == species or result.at(other) <= @at(other) }
  claim result.rested() == max(0, @rested() + @at(species) - percent)
  claim never panics

  var next = BySpecies<Size> { goats: @goats, sheep: @sheep, cattle: @cattle, horses: @horses }
  next.at(species) = 0
  squeeze(edit next, 100 - percent)
  next.at(species) = percent
  Shares { goats: next.goats, sheep: next.sheep, cattle: next.cattle, horses: next.horses }
}

// Scales the shares down until they fit the room, with nothing lost to rounding.
fn squeeze(edit shares: BySpecies<Size>, room: Percent) {
  var unscaled = shares.sum(share => share)
  if unscaled <= room { return }

  var left: Int = room
  shares.goats = part_of(edit left, shares.goats, edit unscaled)
  shares.sheep = part_of(edit left, shares.sheep, edit unscaled)
  shares.cattle = part_of(edit left, shares.cattle, edit unscaled)
  shares.horses = left
}

// Takes `share` out of `total`, and as near as can be the same part out of `left`.
fn part_of(edit left: Int, share: Int, edit total: Int) -> Int {
  proved require 0 <= share <= total and 0 <= left <= total
  claim left == old left - result and total == old total - share
  claim 0 <= result <= share and 0 <= left <= total

  if share == 0 { return 0 }
  part = (left * share + total / 2) / total
  left -= part
  total -= share
  part
}
