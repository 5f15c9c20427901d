// One family, as a coordinator sees it.
import locale
import ../../src/group
import ./layout { Shell }
import ./parts { ChoreIcon, StandingBadge }
import ./private_notes { FamilyNotes }
import ./turned_away { TurnedAwayList }
import ./visit_list { VisitRow, only_cancel }
import ./wording

view MemberFamilyScreen(id: Text) at "/members/{id}" in Shell {
  live family = await Server.group.family_page(id)
  live details = @family.entry.details
  live is_paused = Server.group.set_paused.pending_for(id)?.is_paused else @family.is_paused

  <title>{@details.name}</title>
  <header>
    <hgroup>
      <h1>{@details.name}</h1>
      <p>
        {wording.joined([wording.baby_age(@details.arrival, @family.today), @details.neighborhood])}
      </p>
    </hgroup>
    <StandingBadge standing={@family.entry.standing}/>
  </header>
  <div class="columns halves">
    <section class="card stack">
      <hgroup>
        <h2>"What would help"</h2>
        if @family.wishes.most_visits is some(most) {
          <p>"No more than {wording.visits(most)} a week"</p>
        }
      </hgroup>
      if @family.wishes.chores.is_empty() { <p class="empty">"They haven't chosen any chores."</p> }
      <ol class="ranking list">
        for i, chore in @family.wishes.chores key chore {
          <li>
            <span class="rank">"{i + 1}"</span>
            <ChoreIcon chore={chore}/>
            <span class="chore-name">{chore.label}</span>
          </li>
        }
      </ol>
      <div>
        <label>
          <input
            type="checkbox"
            role="switch"
            checked={@is_paused}
            on.change={Server.group.set_paused(id, checked)}
          />
          "Pause their visits"
        </label>
        <small class="hint">"For a family that's away. They can see this, and undo it."</small>
      </div>
      if not @family.planned.is_empty() {
        <div id="planned" class="stack">
          <p class.alert={@is_paused} class.warning={@is_paused}>
            "Pausing cancels nothing. This week's planned visits go ahead unless you cancel them."
          </p>
          <ul class="visits">
            for listed in @family.planned key listed.visit.id {
              <VisitRow
                listed={only_cancel(listed)}
                who="With {listed.volunteer}"
                today={@family.today}
              />
            }
          </ul>
        </div>
      }
    </section>
    <section class="card stack">
      <hgroup>
        <h2>"About them"</h2>
        <p>"They gave {locale.date(@details.arrival, :long)} as their baby's arrival date."</p>
      </hgroup>
      <FamilyNotes family_id={id}/>
    </section>
    <TurnedAwayList volunteers={@family.turned_away} is_ours={false}/>
  </div>
}
