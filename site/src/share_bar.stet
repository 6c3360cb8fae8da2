// The pasture as a bar, with each species' share in its color and the rest left as grass.
import ./rules/animals { Species }
import ./rules/plans { Shares }

pub view ShareBar(shares: Shares) {
  live description = Species.all.map(species => "{species.title} {shares.at(species)}%").join(", ")

  <div class="bar" role="img" aria-label={@description} data-tip={@description}>
    for species in Species.all {
      <span class="species-{species.name}" style.width="{shares.at(species)}%"></span>
    }
  </div>
}
