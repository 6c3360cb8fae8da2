// A picture of the pasture in the year that's being looked at.
import ../rules/forecasts { Year, grazing }
import ../shown
import ../silhouettes { Silhouette }
import ../state
import ../words
import ./grazers { Grazer, heads_per_figure, lay_out, scatter }

live per_figure = heads_per_figure(state.outlook)
live layout = lay_out(shown.year, state.farm, @per_figure)

pub view Scene() {
  <figure id="scene" class.dzud={shown.year.winter == :dzud}>
    <figcaption>
      <strong>
        "Year {shown.year.number}{if shown.year.winter == :dzud { ": the dzud" } else { "" }}"
      </strong>
      <span>{caption(shown.year)}</span>
    </figcaption>
    <svg viewBox="0 0 1000 290" role="img" aria-label="The herd on its pasture">
      <Landscape/>
      <Camp hay={shown.year.hay.left()}/>
      <LongGrass from={@layout.grazed}/>
      for grazer in @layout.grazers { <Animal grazer={grazer}/> }
      if shown.year.winter == :dzud { <Snowfall/> }
    </svg>
    <small>
      "One figure is {if @per_figure == 1 { "" } else { "about " }}{@per_figure.with_noun("animal", "animals")}"
    </small>
  </figure>
}

fn caption(year: Year) -> Text {
  if year.winter == :dzud {
    before = year.opening().sum(flock => flock.heads())
    "The severe winter kills {year.heads_lost().with_commas()} of {before.with_commas()} animals. They have {year.hay.cover()}% of the hay they need."
  } else {
    herd = year.closing()
    "{words.herd(herd)}, on {state.farm.land.share_of(grazing(state.farm, herd))}% of the pasture"
  }
}

view Landscape() {
  <rect class="sky" width="1000" height="290"/>
  <circle class="sun" cx="905" cy="42" r="19"/>
  <path
    class="mountains"
    d="M0 104L70 84L130 96L215 72L290 98L380 80L455 92L540 58L585 76L640 42L700 74L742 60L820 92L890 72L1000 96V160H0Z"
  />
  <path
    class="peaks"
    d="M640 42L668 57L652 55L643 63L633 54L616 57ZM540 58L562 67L546 67L538 72L531 66L515 68Z"
  />
  <path class="hills" d="M0 112Q120 92 270 114T560 108T1000 104V170H0Z"/>
  <path class="ground" d="M0 132Q250 118 520 128T1000 122V290H0Z"/>
}

// The family's ger, with a haystack beside it for each five tonnes that the winter has left.
view Camp(hay: Int) {
  <g transform="translate(770 132)">
    <path class="smoke" d="M7-47q-5-7 1-13t0-13"/>
    <path class="pipe" d="M7-32V-44"/>
    <path class="felt" d="M-36 0V-18Q-20-30-7-35H7Q20-30 36-18V0Q0 4-36 0Z"/>
    <path class="ropes" d="M-36-18Q0-14 36-18M-36-11Q0-7 36-11M-36-5Q0-1 36-5"/>
    <rect class="door" x="-6" y="-15" width="12" height="17" rx="1"/>
    for stack in 0..min(hay.ceil_div(5000), 7) {
      <path
        class="haystack"
        transform="translate({56 + stack * 25} 0)"
        d="M-13 0Q-12-20 0-23Q12-20 13 0Z"
      />
    }
  </g>
}

// Grass grows long on the part of the pasture that isn't grazed.
view LongGrass(from: F64) {
  live width = 1.0 - from
  live count = (@width * 200.0).round().to_int_clamped(0, 200)

  for index in 0..@count {
    (across, depth) = scatter(index, @count)
    <path
      class="tuft"
      transform="translate({(from + across * @width) * 1000.0} {146.0 + depth * 140.0}) scale({0.6 + depth * 0.6})"
      d="M0 0Q-1-8-6-12M1 0Q1-9 0-16M2 0Q3-7 8-11"
    />
  }
}

view Animal(grazer: Grazer) {
  live size = 0.58 + grazer.depth * 0.36
  live facing = if grazer.id % 3 == 0 { -1.0 } else { 1.0 }

  <g
    class="grazer species-{grazer.species.name}"
    class.lost={grazer.is_lost}
    style.translate="{22.0 + grazer.across * 950.0}px {160.0 + grazer.depth * 126.0}px"
    style.scale="{@size * @facing} {@size}"
  >
    <Silhouette species={grazer.species}/>
  </g>
}

// The flakes are drawn twice, one sheet above the other, so that the fall can loop without a jump.
view Snowfall() {
  <g class="snowfall">
    for index in 0..90 {
      (across, depth) = scatter(index, 90)
      for sheet in 0..2 {
        <circle cx={across * 1000.0} cy={(depth - F64(sheet)) * 290.0} r={1 + index % 3}/>
      }
    }
  </g>
}
