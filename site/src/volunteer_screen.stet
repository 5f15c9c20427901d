// A volunteer's screen.
import ../../src/account
import ../../src/board
import ../../src/volunteers
import ./layout { Shell }
import ./offers { OfferPicker }
import ./open_chores { OpenChores }
import ./parts { StandingNotice }

view VolunteerScreen() at "/volunteer" in Shell {
  live me = await Server.account.me()
  live offers = await Server.volunteers.offers()
  live board = await Server.board.open_chores()

  <title>"Volunteering"</title>
  <h1>"Volunteering"</h1>
  if @me.volunteer is some(standing) { <StandingNotice standing={standing}/> }
  if @me.volunteer == :active {
    <section class="card stack">
      <h2>"How many visits can you make?"</h2>
      <div class="columns">
        <OfferPicker label="This week" offer={@offers.this_week}/>
        <OfferPicker label="Next week" offer={@offers.next_week}/>
      </div>
    </section>
    <section>
      <hgroup>
        <h2>"Open chores"</h2>
        if @board.spare > 0 { <p>"You can take {@board.spare} more."</p> }
      </hgroup>
      <OpenChores board={@board}/>
    </section>
  }
}
