// The charts of cash, the balance, animals and hay. Their keys give the figures for the shown year.
import ../charts/bars { Bar, BarChart, Part }
import ../rules/animals { Species }
import ../rules/forecasts { Year }
import ../rules/money { Cash }
import ../shown
import ../state
import ../words { millions, shortfall, tonnes }

data Source { key label: Text, part: Part }

fn source(label: Str, color: Literal, amount: Int) -> Source {
  Source { label, part: Part { color, amount } }
}

fn cash_sources(cash: Cash) -> List<Source> {
  goats = cash.earnings.goats
  [
    source("Cashmere", "var(--goats)", goats.fiber),
    source("Goats, the rest", "var(--goats-pale)", goats.total() - goats.fiber),
    source("Sheep", "var(--sheep)", cash.earnings.sheep.total()),
    source("Cattle", "var(--cattle)", cash.earnings.cattle.total()),
    source("Horses", "var(--horses)", cash.earnings.horses.total()),
    source("Costs", "var(--costs)", -cash.spent()),
  ]
}

fn cash_bar(year: Year) -> Bar {
  cash = year.cash
  Bar {
    year: year.number,
    parts: cash_sources(cash).map(source => source.part),
    dot: cash.net(),
    description: "Year {year.number}: {millions(cash.earned())} earned, {millions(cash.net())} after costs",
  }
}

pub view CashChart() {
  live bars = state.outlook.years.map(cash_bar)
  live cash = shown.year.cash

  <section id="cash" class="panel">
    <h2>"Cash"</h2>
    <BarChart bars={@bars} unit={:money} threshold={state.farm.living_costs}/>
    <Key>
      for source in cash_sources(@cash) {
        <Entry label={source.label} color={source.part.color} value={millions(source.part.amount)}/>
      }
      <li><span class="swatch dot"></span>"After costs " <b>{millions(@cash.net())}</b></li>
      <li>
        <span class="swatch dashes"></span>"To live on " <b>{millions(state.farm.living_costs)}</b>
      </li>
    </Key>
  </section>
}

fn balance_part(balance: Int) -> Part {
  Part { color: if balance < 0 { "var(--lacking)" } else { "var(--savings)" }, amount: balance }
}

fn balance_bar(year: Year) -> Bar {
  (closing, gone_without) = (year.balance.closing, year.balance.gone_without)
  ending = if gone_without > 0 { ", after going without {shortfall(gone_without)}" } else { "" }
  Bar {
    year: year.number,
    parts: [balance_part(closing)],
    description: "Year {year.number}: a balance of {millions(closing)}{ending}",
  }
}

pub view BalanceChart() {
  live finances = state.farm.finances
  live today = Bar {
    year: 0,
    parts: [balance_part(@finances.balance_today())],
    description: "Today: a balance of {millions(@finances.balance_today())}",
  }

  <section id="balance" class="panel">
    <h2>"Savings and debt"</h2>
    <BarChart
      bars={[@today] + state.outlook.years.map(balance_bar)}
      unit={:money}
      threshold={-@finances.most_owed}
    />
    <Key>
      balance = shown.year.balance.closing
      <Entry label="Balance" color={balance_part(balance).color} value={millions(balance)}/>
      <li>"Interest " <b>{millions(shown.year.cash.interest)}</b></li>
      <li class.danger={shown.year.balance.gone_without > 0}>
        "Gone without " <b>{shortfall(shown.year.balance.gone_without)}</b>
      </li>
      <li>
        <span class="swatch dashes"></span>
        "The most you can owe "
        <b>{millions(@finances.most_owed)}</b>
      </li>
    </Key>
  </section>
}

fn herd_bar(year: Year) -> Bar {
  herd = year.closing()
  Bar {
    year: year.number,
    parts: Species.all.map(species => Part {
      color: species.color,
      amount: herd.at(species).heads(),
    }),
    description: "Year {year.number}: {words.herd(herd)}",
  }
}

pub view HerdChart() {
  <section id="herd" class="panel">
    <h2>"Herd"</h2>
    <BarChart bars={state.outlook.years.map(herd_bar)} unit={:heads}/>
    <Key>
      for species in Species.all {
        heads = shown.year.flocks.at(species).closing.heads()
        <Entry label={species.title} color={species.color} value={heads.with_commas()}/>
      }
    </Key>
  </section>
}

fn hay_bar(year: Year) -> Bar {
  Bar {
    year: year.number,
    parts: [
      Part { color: "var(--hay)", amount: year.hay.eaten() },
      Part { color: "var(--hay-pale)", amount: year.hay.left() },
      Part { color: "var(--lacking)", amount: year.hay.lacking() },
    ],
    description: "Year {year.number}: {tonnes(year.hay.stored)} of hay, for a need of {tonnes(year.hay.needed)}",
  }
}

pub view HayChart() {
  <section id="hay" class="panel">
    <h2>"Winter hay"</h2>
    <BarChart bars={state.outlook.years.map(hay_bar)} unit={:hay}/>
    <Key>
      <Entry label="Eaten" color="var(--hay)" value={tonnes(shown.year.hay.eaten())}/>
      <Entry label="Left over" color="var(--hay-pale)" value={tonnes(shown.year.hay.left())}/>
      <Entry label="Lacking" color="var(--lacking)" value={tonnes(shown.year.hay.lacking())}/>
    </Key>
  </section>
}

view Key(children: view()) {
  <div class="key">
    <h3>"In year {shown.number}"</h3>
    <ul>children()</ul>
  </div>
}

view Entry(label: Str, color: Literal, value: Str) {
  <li><span class="swatch" style.background-color={color}></span>"{label} " <b>{value}</b></li>
}
