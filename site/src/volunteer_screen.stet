// A volunteer's screen.
import ../../src/account
import ../../src/volunteers
import ./layout { Shell }
import ./offers { OfferPicker }
import ./parts { StandingNotice }

view VolunteerScreen() at "/volunteer" in Shell {
  live me = await Server.account.me()
  live offers = await Server.volunteers.offers()

  <title>"Volunteering"</title>
  <h1>"Volunteering"</h1>
  if @me.volunteer is some(standing) { <StandingNotice standing={standing}/> }
  if @me.volunteer == :active {
    <section class="card stack">
      <h2>"How many visits can you make?"</h2>
      <div class="columns">
        <OfferPicker label="This week" offer={@offers.this_week}/>
        <OfferPicker label="Next week" offer={@offers.next_week}/>
      </div>
    </section>
  }
}
