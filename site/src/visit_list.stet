// Visits that have a volunteer, with the buttons that the server offers this person.
import calls
import icons { Icon }
import time
import widgets/dialog
import ../../src/visits { ListedVisit }
import ./parts { ChoreIcon, DayPicker }
import ./turned_away { turn_away }
import ./wording

// `who` is the other side of the visit, as in "For the Okafors".
pub view VisitRow(listed: ListedVisit, who: Str, today: time.Date, children: view()) {
  live visit = listed.visit

  <li class="visit {@visit.progress.name}" tabindex="-1">
    <span class="tile"><ChoreIcon chore={@visit.chore}/></span>
    <p>
      <strong>{@visit.chore.label}</strong>
      <small>{wording.joined([wording.day(@visit.day, today), Text(who)])}</small>
    </p>
    if @visit.progress is not :planned or @visit.day < today {
      <ProgressBadge listed={listed} today={today}/>
    }
    <VisitButtons listed={listed} today={today}/>
    children()
  </li>
}

pub view ProgressBadge(listed: ListedVisit, today: time.Date) {
  match listed.visit.progress {
    :planned if listed.visit.day < today => <span class="badge warning">"Not marked done"</span>
    :planned => <span class="badge">"Planned"</span>
    :done => <span class="badge success">"Done"</span>
    :canceled => <span class="badge">"Canceled"</span>
  }
}

pub view VisitButtons(listed: ListedVisit, today: time.Date) {
  live decision = calls.deciding_on(listed.visit)
  live name = "{listed.visit.chore.label} for {listed.family}"
  var is_moving = false

  fn cancel() {
    warning = if listed.visit.progress is :done {
      "It's marked done, so only cancel it if it never happened. "
    } else {
      ""
    }

    is_sure = await dialog.confirm(
      "Cancel this visit?",
      detail: "{warning}Until the week ends, the chore is open for another volunteer to take, unless visits are paused.",
      accept: "Cancel the visit",
      decline: "Keep it",
      is_destructive: true,
    )
    if is_sure { await Server.visits.cancel(@decision.seen) }
  }

  <div class="row decision">
    if listed.actions.has(:mark_done) {
      <button
        class="primary small"
        aria-label="Mark done: {@name}"
        on.click={await Server.visits.mark_done(@decision.seen)}
      >
        <Icon name={icons.check}/>"Mark done"
      </button>
    }
    if listed.actions.has(:undo_done) {
      <button
        class="ghost small"
        aria-label="Undo: {@name}"
        on.click={await Server.visits.undo_done(@decision.seen)}
      >
        "Undo"
      </button>
    }
    if listed.actions.has(:move) {
      <button class="ghost small" aria-label="Change day: {@name}" on.click={@is_moving = true}>
        "Change day"
      </button>
    }
    if listed.actions.has(:cancel) {
      <button class="ghost small" aria-label="Cancel: {@name}" on.click={await cancel()}>
        "Cancel"
      </button>
    }
    if listed.may_turn_away {
      <button
        class="ghost small"
        aria-label="Turn away {listed.volunteer}: {@name}"
        on.click={await turn_away(listed.volunteer, listed.visit.id)}
      >
        "Turn away"
      </button>
    }
  </div>
  if @is_moving {
    <dialog.Dialog aria-label="Change the day" on.close={@is_moving = false}>
      <form
        on.submit={
          await Server.visits.move(@decision.seen, form)
          @is_moving = false
        }
      >
        <h2>{@name}</h2>
        <DayPicker today={today}/>
        <footer>
          <button class="primary">"Move the visit"</button>
          <button type="button" on.click={@is_moving = false}>"Leave it"</button>
        </footer>
      </form>
    </dialog.Dialog>
  }
}

// A coordinator who is also a volunteer or a parent has their other buttons on that screen.
pub fn only_cancel(listed: ListedVisit) -> ListedVisit {
  ListedVisit {
    ..listed,
    actions: listed.actions.filter(it => it is :cancel),
    may_turn_away: false,
  }
}
