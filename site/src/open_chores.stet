// The chores that a volunteer can take.
import icons { Icon }
import time
import widgets/dialog
import widgets/toasts
import ../../share/chores { Chore }
import ../../src/board { Board, OpenFamily }
import ./parts { ChoreIcon, DayPicker }
import ./wording

data Choice { family_id: Text, family_name: Text, chore: Chore }

pub view OpenChores(board: Board) {
  // The dialog is drawn here, so that it stays to explain if someone else takes its chore first.
  var choice: Choice? = none
  live first = board.families.filter(family => not family.has_volunteer)
  live further = board.families.filter(family => family.has_volunteer)

  if board.families.is_empty() {
    <p class="empty">
      if board.is_confirmed {
        "There's no chore left to take. Thank you!"
        if board.spare == 0 { " More may open if you offer another visit." }
      } else {
        "Chores will show here once a coordinator has confirmed this week's visits."
      }
    </p>
  } else if board.spare == 0 {
    <p class="alert">"To take a chore, offer another visit this week."</p>
  }
  if not @first.is_empty() {
    <h3>"Waiting for their first visit"</h3>
    <Families id="first" families={@first} board={board} on.choose={@choice = value}/>
  }
  if not @further.is_empty() {
    <h3>"Could use another visit"</h3>
    if board.is_anyone_waiting {
      <p class="row muted">
        <Icon name={icons.lock}/>
        if @first.is_empty() {
          "These are on hold, since a family that isn't on your list still has no visit."
        } else {
          "These open once every family has a volunteer."
        }
      </p>
    }
    <Families id="further" families={@further} board={board} on.choose={@choice = value}/>
  }
  if @choice is some(choice) {
    <TakeDialog choice={choice} today={board.today} on.close={@choice = none}/>
  }
}

view Families(families: List<OpenFamily>, board: Board, on.choose: Choice, ...ul) {
  <ul class="cards" ...>
    for family in families {
      is_held_back = family.has_volunteer and board.is_anyone_waiting
      <li class="card stack">
        <hgroup>
          <h4>{family.name}</h4>
          <p>
            {wording.joined([wording.baby_age(family.arrival, board.today), family.neighborhood])}
          </p>
        </hgroup>
        for i, open in family.chores key i {
          <button
            class="open-chore"
            aria-label="{open.chore.label} for {family.name}"
            disabled={board.spare == 0 or is_held_back}
            on.click={on.choose(Choice {
              family_id: family.id,
              family_name: family.name,
              chore: open.chore,
            })}
          >
            <ChoreIcon chore={open.chore}/>
            <span>{open.chore.label}</span>
            <small>"Choice {open.rank}"</small>
          </button>
        }
      </li>
    }
  </ul>
}

view TakeDialog(choice: Choice, today: time.Date, on.close) {
  <dialog.Dialog aria-label="Take this chore" on.close={on.close()}>
    // allow(unchecked-edit): This adds a visit, and replaces nothing.
    <form
      on.submit={
        await Server.board.take_chore(choice.family_id, choice.chore, form)
        toasts.show("Thank you! It's in your visits.", kind: :success)
        await on.close()
      }
    >
      <hgroup><h2>{choice.chore.label}</h2><p>"For {choice.family_name}"</p></hgroup>
      <DayPicker today={today}/>
      <p class="muted">"You'll see their address and notes until you've marked it done."</p>
      <footer>
        <button class="primary">"I'll do it"</button>
        <button type="button" on.click={on.close()}>"Not now"</button>
      </footer>
    </form>
  </dialog.Dialog>
}
