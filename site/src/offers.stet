// Where a volunteer says how many visits they can make.
import ../../src/volunteers { Offer, Offers }
import ./wording

pub view OfferPicker(label: Str, offer: Offer) {
  live pending = Server.volunteers.offer.pending_for(offer.week)?.visits
  live chosen = @pending else offer.visits

  <div class="offer">
    <p>
      <strong>{label}</strong>
      <span class="muted">{wording.week_dates(offer.week)}</span>
      if offer.is_usual and @pending is none and offer.visits is some(usual) {
        <span class="badge">{wording.offer(usual, is_usual: true)}</span>
      }
    </p>
    <div class="segmented" role="group" aria-label="Visits {label.lower_ascii()}">
      for visits in 0..=7 key visits {
        <button
          aria-label="{wording.visits(visits)} {label.lower_ascii()}"
          aria-pressed={@chosen == visits}
          disabled={visits < offer.taken}
          on.click={Server.volunteers.offer(offer.week, visits)}
        >
          "{visits}"
        </button>
      }
    </div>
  </div>
}

pub view UsualPicker(offers: Offers) {
  live chosen = if Server.volunteers.set_usual.pending.last() is some(call) {
    call.args.visits
  } else {
    offers.usual
  }

  live fewest = if offers.this_week.is_usual { offers.this_week.taken } else { 0 }

  <div id="usual" class="offer">
    <p><strong>"Usual number"</strong></p>
    <div class="segmented" role="group" aria-label="Usual number of visits">
      <button
        class="none"
        aria-label="None: no usual number"
        aria-pressed={@chosen is none}
        disabled={@fewest > 0}
        on.click={Server.volunteers.set_usual(none)}
      >
        "None"
      </button>
      for visits in 0..=7 key visits {
        <button
          aria-label="Usually {wording.visits(visits)}"
          aria-pressed={@chosen == visits}
          disabled={visits < @fewest}
          on.click={Server.volunteers.set_usual(visits)}
        >
          "{visits}"
        </button>
      }
    </div>
    <small class="hint">
      "It's your offer for every week that you haven't given its own number."
      if @fewest > 0 {
        " You've taken {wording.visits(@fewest)} this week, so to go lower, first press a number under This week."
      }
    </small>
  </div>
}
