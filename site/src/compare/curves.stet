// The plans' cash, balances and herds, year by year.
import ../charts/lines { Line, LineChart, year_of }
import ../rules/animals { Species }
import ../rules/forecasts { Year }
import ../state
import ../words
import ./rivals { Rival, RivalName }

fn lines_of(values: fn(Rival) -> List<Int>) -> List<Line> {
  rivals.rivals.map(rival => Line {
    id: rival.id,
    color: rival.color(),
    is_dashed: not rival.is_saved,
    values: values(rival),
  })
}

fn tips_for(plotted: [Line], write: fn(Int) -> Text) -> List<Text> {
  count = plotted[0].values.size
  List.filled_by(count, index => {
    figures = rivals.rivals.map(rival => "{rival.name} {write(plotted[rival.id].values[index])}")
    year = year_of(index, count)
    "{if year == 0 { "Today" } else { "Year {year}" }}: {figures.join(" · ")}"
  })
}

pub view CashCurves() {
  live plotted = lines_of(rival => rival.outlook.years.map(year => year.cash.net()))

  <section id="cash-curves" class="panel">
    <header><h2>"Cash after costs"</h2></header>
    <LineChart
      lines={@plotted}
      tips={tips_for(@plotted, words.millions)}
      unit={:money}
      threshold={state.farm.living_costs}
    />
    <Key><li><span class="dashes"></span>"To live on"</li></Key>
  </section>
}

pub view BalanceCurves() {
  live finances = state.farm.finances
  live plotted = lines_of(
    rival => [@finances.balance_today()] + rival.outlook.years.map(year => year.balance.closing)
  )

  <section id="balance-curves" class="panel">
    <header><h2>"Savings and debt"</h2></header>
    <LineChart
      lines={@plotted}
      tips={tips_for(@plotted, words.millions)}
      unit={:money}
      threshold={-@finances.most_owed}
    />
    <Key><li><span class="dashes"></span>"The most you can owe"</li></Key>
  </section>
}

fn heads(year: Year, only: Species?) -> Int {
  if only is some(species) {
    year.flocks.at(species).closing.heads()
  } else {
    year.flocks.sum(flock => flock.closing.heads())
  }
}

pub view HerdCurves() {
  var only: Species? = none
  live plotted = lines_of(rival => rival.outlook.years.map(year => heads(year, @only)))

  <section id="herd-curves" class="panel">
    <header>
      <h2>"Herd"</h2>
      <div class="segmented" role="group" aria-label="Animals to count">
        <button class="small" aria-pressed={@only is none} on.click={@only = none}>"All"</button>
        for species in Species.all {
          <button class="small" aria-pressed={@only == species} on.click={@only = species}>
            {species.title}
          </button>
        }
      </div>
    </header>
    <LineChart
      lines={@plotted}
      tips={tips_for(@plotted, count => count.with_commas())}
      unit={:heads}
    />
    <Key/>
  </section>
}

view Key(children: view()) {
  <ul>
    for rival in rivals.rivals { <li><RivalName rival={rival}/></li> }
    children()
  </ul>
}
