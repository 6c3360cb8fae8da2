// The entries that were turned down. Leaving the screen is one way to finish an entry, so they have
// to outlast their fields, or nobody would learn that the plans still use the old figure.
import ../rules/animals { Species }
import ../state

// `name` is the figure's place in a Farm, and `saved` is what the entry failed to replace.
pub data Mistake { key name: Text, label: Text, typed: Text, reason: Text, saved: Text }

pub var pending: List<Mistake> = []

pub fn note(mistake: Mistake) {
  forget(mistake.name)
  @pending.push(mistake)
}

pub fn forget(name: Str) { @pending.retain(mistake => mistake.name != name) }
pub fn forget_all() { @pending.clear() }

// A figure can change in other ways, as when the animals are cleared or another tab enters it.
task forget_outdated {
  restart on state.figures

  figures = state.figures
  @pending.retain(mistake => figures.get(mistake.name) == mistake.saved)
}

// For the screens that use the figures and don't have their fields.
pub view MistakeAlerts() {
  for mistake in @pending {
    <p class="alert warning" role="alert">
      <span>{explain(mistake)}</span>
      <button class="small" on.click={forget(mistake.name)}>"Keep {mistake.saved}"</button>
    </p>
  }
}

fn explain(mistake: Mistake) -> Text {
  owner = Species.all.first_where(species => mistake.name.starts_with("stocks.{species.name}."))
  figure = if owner is some(species) { "{species.title}, {mistake.label}" } else { mistake.label }
  entry = if mistake.typed.is_blank() { "a blank" } else { "“{mistake.typed}”" }
  "{figure}: {entry} wasn’t accepted, so the plans still use {mistake.saved}."
}
