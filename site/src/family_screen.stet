// A family's own screen.
import icons { Icon }
import ../../src/families
import ../../src/family_week
import ../../src/notes
import ../../src/visits
import ./chore_ranking { ChoreRanking, HowMuchHelp }
import ./layout { Shell }
import ./our_week { OurAllowance, OurVisits }
import ./parts { StandingNotice }
import ./private_notes { NotesForm }
import ./turned_away { EarlierVolunteers, TurnedAwayList }
import ./wording

view FamilyScreen() at "/family" in Shell {
  live family = await Server.families.mine()
  live week = await Server.family_week.ours()
  live visits = await Server.visits.to_us()
  live notes = await Server.notes.mine()

  <title>"Our family"</title>
  <header>
    <hgroup>
      <h1>{@family.details.name}</h1>
      <p class="row baby">
        <Icon name={icons.baby}/>{wording.baby_age(@family.details.arrival, @week.today)}
      </p>
    </hgroup>
    <a class="button" href="/family/details">"Edit our details"</a>
  </header>
  <StandingNotice standing={@family.standing}/>
  <div class="columns halves">
    <div class="stack">
      <OurVisits week={@week} visits={@visits}/>
      <section class="card stack">
        <hgroup>
          <h2>"What would help?"</h2>
          <p>"Drag the most welcome to the top. Each week's visits start from there."</p>
        </hgroup>
        <ChoreRanking saved={@family.wishes.chores}/>
        <HowMuchHelp most_visits={@family.wishes.most_visits} is_paused={@family.is_paused}/>
      </section>
    </div>
    <div class="stack">
      <OurAllowance week={@week}/>
      <NotesForm saved={@notes}/>
      <EarlierVolunteers volunteers={@family.earlier_volunteers}/>
      <TurnedAwayList volunteers={@family.turned_away} is_ours={true}/>
    </div>
  </div>
}
