// The screen where the family enters its animals and its own figures.
import icons { Icon }
import widgets/tabs
import ../rules/animals { Species }
import ../rules/forecasts { counted_herd, grazing }
import ../silhouettes { Badge }
import ../state
import ./backups { BackupButtons }
import ./land { LandFigures }
import ./stock { StockFigures }

type Topic = stock(Species) | land

const topics: List<Topic> = [
  :stock(:goats), :stock(:sheep), :stock(:cattle), :stock(:horses), :land,
]

var topic = Topic.stock(:goats)

pub view FarmScreen() {
  <div class="screen">
    <Summary/>
    <tabs.Tabs
      id="topics"
      aria-label="Figures"
      items={topics}
      selected={@topic}
      on.select={@topic = value}
    >
      view label(item) {
        match item {
          :stock(species) => <span class="topic"><Badge species={species}/>{species.title}</span>
          :land => <span class="topic"><Icon name={icons.wheat}/>"Land and home"</span>
        }
      }
    </tabs.Tabs>
    <tabs.Panel id="topics">
      <div class="groups">
        match @topic {
          :stock(species) => <StockFigures key={species} species={species}/>
          :land => <LandFigures/>
        }
      </div>
    </tabs.Panel>
  </div>
}

view Summary() {
  live herd = counted_herd(state.farm)
  live share = state.farm.land.share_of(grazing(state.farm, @herd))

  <section id="summary" class="panel">
    <header>
      <h2 class.danger={@share > 100}>
        "{@herd.sum(flock => flock.heads()).with_noun("animal", "animals")}, on {@share}% of the pasture"
      </h2>
      <BackupButtons/>
      <p>
        "The page began with a made-up family. Type your own figures over theirs, and every plan will use them. They’re kept only in this browser."
      </p>
    </header>
  </section>
}
