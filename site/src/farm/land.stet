// The figures that all four species share: the pasture, the hay, the household and its money.
import extra/sortable { Sortable }
import ../silhouettes { Badge }
import ../state
import ./inputs { Group, GroupPanel, figure }

pub view LandFigures() {
  <GroupPanel group={pasture}/>
  <GroupPanel group={hay}/>
  <GroupPanel group={household}/>
  <GroupPanel group={savings}/>
  <GroupPanel group={forced_sales}><SaleOrder/></GroupPanel>
}

view SaleOrder() {
  <h3>"Order of forced sales"</h3>
  <small>
    "The top one goes first. Drag a row, or tap its handle and then its new place. By keyboard, press Space on the handle, the arrows, and Space again."
  </small>
  <Sortable
    class="sale-order"
    items={state.farm.finances.sale_order}
    id={species => species}
    name={species => species.title}
    label="Order of forced sales"
    on.move={state.move_in_sale_order(value)}
  >
    view row(species) {
      <span class="species"><Badge species={species}/>{species.title}</span>
    }
  </Sortable>
}

const pasture = Group {
  title: "Pasture",
  note: "How many grown sheep it could feed all year, if there were nothing else on it.",
  figures: [figure("land.pasture", "The pasture feeds", "units")],
}

const hay = Group {
  title: "Hay",
  note: "What you cut and buy each autumn goes on the stack, with what has kept from last winter.",
  figures: [
    figure("land.hay_cut", "Hay you cut each year", "t"),
    figure("land.hay_for_sale", "The most you can buy", "t"),
    figure("land.hay_price", "Hay price", "₮/t"),
    figure("land.hay_that_keeps", "Leftover hay that keeps a year", "%"),
    figure("land.dzud_hay_multiple", "A severe winter takes the hay of", "winters"),
  ],
}

const household = Group {
  title: "Household",
  note: "The cash that the family needs for flour, school, fuel and the rest. Years that fall short of it are marked.",
  figures: [figure("living_costs", "Living costs each year", "₮")],
}

const savings = Group {
  title: "Savings and debt",
  note: "A year that falls short spends the savings, and then borrows. Savings earn nothing.",
  figures: [
    figure("finances.savings", "Savings today", "₮"),
    figure("finances.debt", "Debt today", "₮"),
    figure("finances.most_owed", "The most you can owe", "₮"),
    figure("finances.interest", "Interest a year", "%"),
  ],
}

const forced_sales = Group {
  title: "Forced sales",
  note: "When you can borrow no more, animals are sold for a part of their usual price.",
  figures: [figure("finances.forced_price", "A forced sale fetches", "%")],
}
