// Where a volunteer says how many visits they can make.
import ../../src/volunteers { Offer }
import ./wording

pub view OfferPicker(label: Str, offer: Offer) {
  live chosen = Server.volunteers.offer.pending_for(offer.week)?.visits else offer.visits

  <div class="offer">
    <p><strong>{label}</strong><span class="muted">{wording.week_dates(offer.week)}</span></p>
    <div class="segmented" role="group" aria-label="Visits {label.lower_ascii()}">
      for visits in 0..=7 key visits {
        <button
          aria-label="{wording.visits(visits)} {label.lower_ascii()}"
          aria-pressed={@chosen == visits}
          disabled={visits < offer.taken}
          on.click={Server.volunteers.offer(offer.week, visits)}
        >
          "{visits}"
        </button>
      }
    </div>
  </div>
}
