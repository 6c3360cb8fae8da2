// One species' animals and figures.
import ../rules/animals { Species }
import ../state
import ./census { CensusTable }
import ./inputs { Group, GroupPanel, figure }

pub view StockFigures(species: Species) {
  live within = "stocks.{species.name}."

  <CensusTable species={species}/>
  <GroupPanel group={keeping} within={@within}/>
  <GroupPanel group={losses} within={@within}/>
  <GroupPanel group={births} within={@within}>
    <label>
      <input
        type="checkbox"
        checked={state.farm.stocks.at(species).breeding.borrows_sire}
        on.change={state.set_borrows_sire(species, checked)}
      />
      "We borrow a sire when we have none"
    </label>
  </GroupPanel>
  <GroupPanel group={produce(species)} within={@within}/>
  <GroupPanel group={prices} within={@within}/>
}

const keeping = Group {
  title: "Keeping and feeding",
  note: "Protected stock is never sold or eaten. Count riding horses and sires among the males. One sheep unit is what a grown sheep grazes.",
  figures: [
    figure("protected.females", "Protected females", "head"),
    figure("protected.males", "Protected males", "head"),
    figure("household_use", "Household use each year", "head"),
    figure("feeding.grazing_grown", "A grown animal grazes", "units"),
    figure("feeding.grazing_young", "A young animal grazes", "units"),
    figure("feeding.hay_kilograms", "Hay a head, ordinary winter", "kg"),
  ],
}

const losses = Group {
  title: "Winter losses",
  note: "With part of the hay, the loss lies between the two figures. It’s never less than with full hay.",
  figures: [
    figure("losses.ordinary_fed", "Ordinary winter, full hay", "%"),
    figure("losses.ordinary_unfed", "Ordinary winter, no hay", "%"),
    figure("losses.dzud_fed", "Severe winter, full hay", "%"),
    figure("losses.dzud_unfed", "Severe winter, no hay", "%"),
    figure("losses.first_winter", "Further loss in a first winter", "%"),
  ],
}

const births = Group {
  title: "Births",
  note: "An animal is young until it reaches the breeding age. A female of that age in autumn can give birth the next spring.",
  figures: [
    figure("breeding.age", "Breeding age", "years"),
    figure("breeding.rate", "Young raised by 100 mothers", "head"),
    figure("breeding.rate_after_dzud", "The same, after a severe winter", "head"),
  ],
}

const prices = Group {
  title: "Prices and upkeep",
  note: "For one animal. Upkeep is a year’s salt, medicine, fuel and tax.",
  figures: [
    figure("trade.grown_price", "A grown animal sells for", "₮"),
    figure("trade.young_price", "A young animal sells for", "₮"),
    figure("trade.upkeep", "Upkeep", "₮"),
  ],
}

fn produce(species: Species) -> Group {
  Group {
    title: "{species.fiber} and milk",
    note: "Only what you sell, in a year.",
    figures: [
      figure("trade.fiber_grams", "{species.fiber} from each animal", "g"),
      figure("trade.fiber_price", "{species.fiber} price", "₮/kg"),
      figure("trade.milk_liters", "Milk from each mother", "liters"),
      figure("trade.milk_price", "Milk price", "₮/liter"),
    ],
  }
}
