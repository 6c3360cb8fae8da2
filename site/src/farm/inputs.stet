// The fields that the family's figures are entered in.
import ../state
import ./mistakes { Mistake }

// `name` is the figure's place in a Farm, such as "land.pasture".
pub data Figure { key name: Text, label: Text, unit: Text }

pub data Group { key title: Text, note: Text, figures: List<Figure> }

pub fn figure(name: Str, label: Str, unit: Str) -> Figure { Figure { name, label, unit } }

// `within` goes before each figure's name.
pub view GroupPanel(group: Group, within: Str = "", children: view()) {
  <section class="panel">
    <header>
      <h2>{group.title}</h2>
      <p>{group.note}</p>
    </header>
    <div class="figures">
      for item in group.figures {
        <label class="figure">
          <span>{item.label}</span>
          <Field name="{within}{item.name}" label={item.label} unit={item.unit}/>
        </label>
      }
      children()
    </div>
  </section>
}

// A figure is saved as the person leaves its field. A mistake stays in the field, with the reason
// under it, until it's mended or the figure changes in some other way.
pub view Field(name: Str, label: Str, unit: Str = "", if_blank: Str = "") {
  live saved = state.figures.get(name) else panic("the farm has no figure with this name")
  live mistake = mistakes.pending.first_where(one => one.name == name)

  fn enter(typed: Str) {
    mistakes.forget(name)
    state.enter_figure(name, if typed.is_blank() { if_blank } else { typed }) catch refused {
      mistakes.note(Mistake { name, label, typed, reason: refused.reason, saved: @saved })
    }
  }

  <span class="input">
    <input
      inputmode="decimal"
      autocomplete="off"
      aria-label={label}
      aria-invalid={@mistake is not none}
      value={@mistake?.typed else @saved}
      on.change={enter(value)}
    />
    if not unit.is_empty() {
      <span class="unit" class.money={unit == "₮"}>{unit}</span>
    }
  </span>
  if @mistake is some(shown) {
    <small class="danger" role="alert">"{shown.reason} It’s still {@saved}."</small>
  }
}
