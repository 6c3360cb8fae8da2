// The controls that make a plan: the shares of the pasture, the pace, the hay and the thinning.
import ../rules/animals { Species }
import ../rules/forecasts { counted_herd }
import ../rules/outlooks { Outlook }
import ../rules/plans { Plan, Shares, year_count }
import ../rules/rates { Percent }
import ../share_bar { ShareBar }
import ../silhouettes { Badge }
import ../state
import ../words
import ./touch_slider { TouchSlider }

pub view Sliders() {
  <ShareSliders/>
  <section><PaceSlider/><HaySlider/><ThinningSlider/></section>
}

view ShareSliders() {
  // The shares as they were before the current slider began to move.
  var before: Shares? = none

  task forget {
    restart on state.fresh_starts

    @before = none
  }

  // Every step of one slider starts from the same shares, so sliding too far and back again gives
  // the other species what they had. Moving another share makes those shares stale.
  fn slide(species: Species, percent: Percent) {
    now = state.draft.shares
    start = if @before is some(shares) and shares.slide(species, now.at(species)) == now {
      shares
    } else {
      now
    }

    @before = start
    state.set_draft(Plan { ..state.draft, shares: start.slide(species, percent) })
  }

  <section>
    <h2>"Share the pasture"</h2>
    <ShareBar shares={state.draft.shares}/>
    for species in Species.all {
      <ShareSlider species={species} on.slide={slide(species, value)}/>
    }
    <p class="rested"><span>"Left to rest"</span><b>"{state.draft.shares.rested()}%"</b></p>
  </section>
}

view ShareSlider(species: Species, on.slide: Percent) {
  live share = state.draft.shares.at(species)
  live today = counted_herd(state.farm).at(species)
  live share_today = state.farm.land.share_of(state.farm.stocks.at(species).grazing(@today))
  live heads_at_end = state.outlook.year(year_count).flocks.at(species).closing.heads()

  <div class="slider species-{species.name}">
    <p><span class="name"><Badge species={species}/>{species.title}</span><b>"{@share}%"</b></p>
    <TouchSlider
      min="0"
      max="100"
      aria-label="Share for {species.many}"
      setting={@share}
      on.slide={on.slide(value)}
    />
    <small>
      "Now {@share_today}% and {@today.heads().with_commas()} head → {@heads_at_end.with_commas()} in year {year_count}"
    </small>
  </div>
}

view PaceSlider() {
  live years = state.draft.years_to_get_there

  <div class="slider pace">
    <p><span>"Get there in"</span><b>{@years.with_noun("year", "years")}</b></p>
    <TouchSlider
      min="1"
      max={year_count}
      aria-label="Years to get there"
      setting={@years}
      on.slide={state.set_draft(Plan { ..state.draft, years_to_get_there: value })}
    />
  </div>
}

view HaySlider() {
  live land = state.farm.land
  live hay = state.hay_shown

  <div class="slider hay">
    <p><span>"Buy hay each year"</span><b>"{@hay} t"</b></p>
    <TouchSlider
      min="0"
      max={@land.hay_for_sale}
      disabled={@land.hay_for_sale == 0}
      aria-label="Hay to buy each year"
      setting={@hay}
      on.slide={state.set_draft(Plan { ..state.draft, hay_bought: value })}
    />
    <small>
      "{words.millions(@hay * @land.hay_price)} a year, on top of the {@land.hay_cut} t you cut"
    </small>
  </div>
}

view ThinningSlider() {
  live thinning = state.draft.thinning

  <div class="slider thinning">
    <p><span>"Sell before a severe winter"</span><b>"{@thinning}%"</b></p>
    <TouchSlider
      min="0"
      max="100"
      aria-label="Sell before a severe winter"
      setting={@thinning}
      on.slide={state.set_draft(Plan { ..state.draft, thinning: value })}
    />
    if @thinning > 0 { <small>{describe_thinning(state.outlook)}</small> }
  </div>
}

fn describe_thinning(outlook: Outlook) -> Text {
  dzud = outlook.dzud() else return "Nothing is sold, since there’s no severe winter."
  if dzud.number == 1 {
    return "Nothing is sold for year 1’s winter, since today’s count comes after this autumn’s sales."
  }

  year = outlook.year(dzud.number - 1)
  sold = "Sells {year.heads_thinned().with_commas()} more head in the autumn of year {year.number}."
  wanted = year.flocks.sum(flock => flock.after_usual.percent_of_heads(outlook.plan.thinning))
  if year.heads_thinned() < wanted { "{sold} Protected stock holds some back." } else { sold }
}
