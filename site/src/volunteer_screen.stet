// A volunteer's screen.
import ../../src/account
import ../../src/board
import ../../src/visits
import ../../src/volunteers
import ./home_screen { WaysToJoin }
import ./layout { Shell }
import ./offers { OfferPicker, UsualPicker }
import ./open_chores { OpenChores }
import ./parts { StandingNotice }
import ./private_notes { FamilyNotes }
import ./visit_list { VisitRow }

view VolunteerScreen() at "/volunteer" in Shell {
  live me = await Server.account.me()
  live offers = await Server.volunteers.offers()
  live board = await Server.board.open_chores()
  live visits = await Server.visits.to_make()

  <title>"Volunteering"</title>
  <h1>"Volunteering"</h1>
  if @me.volunteer is some(standing) {
    <StandingNotice standing={standing}/>
  } else {
    <WaysToJoin me={@me}/>
  }
  if @me.volunteer == :active {
    <section class="card stack">
      <h2>"How many visits can you make?"</h2>
      <div class="columns">
        <OfferPicker label="This week" offer={@offers.this_week}/>
        <OfferPicker label="Next week" offer={@offers.next_week}/>
        <UsualPicker offers={@offers}/>
      </div>
    </section>
    if not @visits.is_empty() {
      <section>
        <hgroup>
          <h2>"Your visits"</h2>
          if @visits.any(it => it.visit.progress is :planned and it.visit.day > @board.today) {
            <p>"You can mark a visit done on its day. If you went early, change the day first."</p>
          }
        </hgroup>
        <ul class="visits">
          for listed in @visits key listed.visit.id {
            <VisitRow listed={listed} who="For {listed.family}" today={@board.today}>
              if listed.visit.progress is :planned { <FamilyNotes family_id={listed.family_id}/> }
            </VisitRow>
          }
        </ul>
      </section>
    }
    <section>
      <hgroup>
        <h2>"Open chores"</h2>
        if @board.spare > 0 {
          <p>"You can take {@board.spare} more. Press a chore to take it."</p>
        }
      </hgroup>
      <OpenChores board={@board}/>
    </section>
  }
}
