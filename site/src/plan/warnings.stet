// Says where a plan doesn't work out or a figure looks wrong, and why.
import icons { Icon }
import ../rules/cautions { Caution, Sale }
import ../words

pub view Warnings(cautions: List<Caution>) {
  live sentences = cautions.map(explain)

  if not @sentences.is_empty() {
    <ul id="warnings" aria-label="Warnings">
      for sentence in @sentences { <li><Icon name={icons.triangle_alert}/>{sentence}</li> }
    </ul>
  }
}

fn explain(caution: Caution) -> Text {
  match caution {
    :forced_sales(years, heads) => "The money runs out, and {heads.with_commas()} head {if heads == 1 { "is" } else { "are" }} sold by force in {words.years(years)}."
    :goes_without(years, amount) => "The family goes without {words.shortfall(amount)} in {words.years(years)}, when it can borrow and sell no more."
    :too_large_today =>
      "Today’s herd is too large for the pasture, so it goes into the first winter thin."
    :too_large(years) => "The herd is too large for the pasture in {words.years(years)}, so it goes into the next winter thin."
    :short_of_hay(years) => "The hay doesn’t last even an ordinary winter in {words.years(years)}."
    :held_over_share(species, years) => "{species.title} stay above their share in {words.years(years)}, because only protected stock is left."
    :without_sire(species, years) =>
      "{species.title} have no male of breeding age, so none are born in {words.years(years)}."
    :short_of_meat(species, years) => "Too few {species.many} can be spared for the household in {words.years(years)}. Buying the rest counts as a cost."
    :none_to_graze(species) =>
      "You have no {species.many}, so their share goes ungrazed. Plans don’t buy animals."
    :below_share(species, :slow_breeding) =>
      "{species.title} don’t breed fast enough to fill their share in these ten years."
    :below_share(species, :sold(sale)) => "{species.title} don’t fill their share in these ten years, and some are sold {how_sold(sale)}."
    :mild_dzud(species) => "Your figures for {species.many} make a severe winter milder than an ordinary one, with fewer lost or more young raised. They’re used as you entered them."
  }
}

table how_sold(sale: Sale) -> Str {
  :forced   => "by force"
  :thinning => "before the severe winter"
  :usual    => "to keep to the pace"
}
