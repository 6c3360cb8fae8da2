// Where the animals stand in the picture of the pasture.
import ../rules/animals { Species }
import ../rules/forecasts { Herd, Year, grazing }
import ../rules/farms { Farm }
import ../rules/outlooks { Outlook }

const most_figures = 150

// `across` and `depth` run from 0 to 1, from the left and from the horizon.
pub data Grazer { key id: Int, species: Species, across: F64, depth: F64, is_lost: Bool }

// `grazed` is the part of the pasture's width that the herd takes up.
pub data Layout { grazers: List<Grazer>, grazed: F64 }

// How many animals one figure stands for. It's the same in all ten years, so they can be compared.
pub fn heads_per_figure(outlook: Outlook) -> Int {
  largest = outlook.herds().map(herd => herd.sum(flock => flock.heads())).max() else 0
  needed = max(1, largest.ceil_div(most_figures))
  if needed <= 2 { needed } else { needed.ceil_div(5) * 5 }
}

// An ordinary year shows the herd after the autumn's sales. A dzud shows the herd that went into
// it, with those that it kills marked as lost. Each species has a strip as wide as its grazing.
pub fn lay_out(year: Year, farm: Farm, per_figure: Int) -> Layout {
  is_dzud = year.winter == :dzud
  herd: Herd = if is_dzud { year.opening() } else { year.closing() }
  full_width = F64(max(farm.land.capacity(), grazing(farm, herd)))

  var grazers = List<Grazer>(), left = 0.0
  for species in Species.all {
    flock = herd.at(species)
    width = F64(farm.stocks.at(species).grazing(flock)) / full_width
    lost = if is_dzud { year.flocks.at(species).died.heads() } else { 0 }
    count = figures(flock.heads(), per_figure)
    lost_count = min(count, (lost + per_figure / 2) / per_figure)
    for index in 0..count {
      (across, depth) = scatter(index, count)
      grazers.push(Grazer {
        id: index * Species.all.size + Int(species),
        species,
        across: left + across * width,
        depth,
        // This picks `lost_count` of them, evenly spaced.
        is_lost: index * lost_count % count < lost_count,
      })
    }

    left += width
  }

  // The nearest are drawn last, in front of the rest.
  grazers.sort_with((a, b) => a.depth < b.depth)
  Layout { grazers, grazed: left }
}

// Even one animal gets a figure.
fn figures(heads: Int, per_figure: Int) -> Int {
  if heads == 0 { 0 } else { max(1, (heads + per_figure / 2) / per_figure) }
}

// One of `count` points that fill a strip of any shape evenly. They step across it, and the golden
// ratio sets their depth. A little wobble keeps them from standing in rows.
pub fn scatter(index: Int, count: Int) -> (F64, F64) {
  turns = 0.3 + F64(index) * 0.618034
  wobble = (F64(index) * 12.9898).sin() * 0.04
  ((F64(index) + 0.5) / F64(count), 0.04 + (turns - turns.floor()) * 0.92 + wobble)
}
