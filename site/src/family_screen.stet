// A family's own screen.
import ../../src/families
import ../../src/hard_weeks
import ../../src/notes
import ../../src/visits
import ./chore_ranking { ChoreRanking, HowMuchHelp }
import ./layout { Shell }
import ./parts { StandingNotice }
import ./private_notes { NotesForm }
import ./visit_list { VisitRow }
import ./wording

view FamilyScreen() at "/family" in Shell {
  live family = await Server.families.mine()
  live notes = await Server.notes.mine()
  live visits = await Server.visits.to_us()

  <title>"Our family"</title>
  <header>
    <hgroup>
      <h1>{@family.details.name}</h1>
      <p>{wording.baby_age(@family.details.arrival, @family.today)}</p>
    </hgroup>
    <a class="button" href="/family/details">"Edit our details"</a>
  </header>
  <StandingNotice standing={@family.standing}/>
  <ul class="visits">
    for listed in @visits key listed.visit.id {
      <VisitRow listed={listed} who="With {listed.volunteer}" today={@family.today}/>
    }
  </ul>
  <label>
    <input
      type="checkbox"
      role="switch"
      checked={Server.hard_weeks.say.pending.last()?.args.is_hard else @family.is_hard_week}
      on.change={Server.hard_weeks.say(@family.today.monday(), checked)}
    />
    "We're having a hard week"
  </label>
  <section class="card stack">
    <hgroup>
      <h2>"What would help?"</h2>
      <p>"Drag the most welcome to the top. Each week's visits start from there."</p>
    </hgroup>
    <ChoreRanking saved={@family.wishes.chores}/>
    <HowMuchHelp most_visits={@family.wishes.most_visits} is_paused={@family.is_paused}/>
  </section>
  <NotesForm saved={@notes}/>
}
