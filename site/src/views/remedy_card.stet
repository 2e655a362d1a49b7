// What else would help, when there's a shortfall.
import ../planner
import ../rules/remedies
import ../rules/wording

pub view RemedyCard() {
  live offers = if planner.plan.shortfall > 0 { remedies.offers(planner.plan) } else { [] }

  if @offers.is_empty() { return }
  <section class="panel" id="remedies" aria-label="What else would help">
    <h2>"What else would help"</h2>
    for offer in @offers {
      <p>
        <button class="small" on.click={planner.change(it => it = offer.remedy.applied_to(it))}>
          {offer.remedy.label()}
        </button>
        <span class.warning={offer.shortfall > 0}>
          "{offer.available_count.with_noun("seat")} in all, {wording.shortfall(offer.shortfall)}"
        </span>
        if wording.would_lapse(planner.room, offer.lapsed) is some(warning) {
          <small>{warning}</small>
        }
      </p>
    }
  </section>
}
