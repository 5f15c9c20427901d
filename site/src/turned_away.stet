// Turning a volunteer away, and the list of those whom a family has.
import locale
import widgets/dialog
import ../../src/turning_away { EarlierVolunteer, TurnedAway }

pub fn turn_away(name: Text, visit_id: Text) {
  is_sure = await dialog.confirm(
    "Turn {name} away?",
    detail: "This cancels their planned visits to you. They can't take your chores or read your notes until you take them back.",
    accept: "Turn them away",
    is_destructive: true,
  )
  if is_sure { await Server.turning_away.turn_away(visit_id) }
}

pub view EarlierVolunteers(volunteers: List<EarlierVolunteer>) {
  if not volunteers.is_empty() {
    <section id="earlier-volunteers" class="card stack">
      <hgroup>
        <h2>"Earlier volunteers"</h2>
        <p>"They took one of your chores before this week. Each has their latest day."</p>
      </hgroup>
      <ul class="list">
        for volunteer in latest_first(volunteers) {
          day = locale.date(volunteer.day, :long)
          <li tabindex="-1">
            <div><strong>{volunteer.name}</strong><small>{day}</small></div>
            <button
              class="ghost small"
              aria-label="Turn away {volunteer.name}: {day}"
              on.click={await turn_away(volunteer.name, volunteer.visit_id)}
            >
              "Turn away"
            </button>
          </li>
        }
      </ul>
    </section>
  }
}

// Those who have the same day go by name, in the reader's alphabet.
fn latest_first(take volunteers: List<EarlierVolunteer>) -> List<EarlierVolunteer> {
  locale.sort_by(edit volunteers, it => it.name)
  volunteers.sorted_by(it => -it.day.day_number())
}

// A coordinator sees the list too, but only the family can change it.
pub view TurnedAwayList(volunteers: List<TurnedAway>, is_ours: Bool) {
  fn take_back(volunteer: TurnedAway) {
    is_sure = await dialog.confirm(
      "Take {volunteer.known_as} back?",
      detail: "They can then take your chores again, and read your notes while they hold one.",
      accept: "Take them back",
    )
    if is_sure { await Server.turning_away.take_back(volunteer.id) }
  }

  if not volunteers.is_empty() {
    <section id="turned-away" class="card stack">
      <hgroup>
        <h2>"Turned away"</h2>
        <p>
          if is_ours {
            "They can't take your chores. Only you and the coordinators see this list."
          } else {
            "They can't take this family's chores until it takes them back."
          }
        </p>
      </hgroup>
      <ul class="list">
        for volunteer in volunteers {
          <li tabindex="-1">
            <div>
              <strong>{volunteer.known_as}</strong>
              if volunteer.name != volunteer.known_as {
                <small>"Now goes by {volunteer.name}"</small>
              }
            </div>
            if is_ours {
              <button
                class="small"
                aria-label="Take back {volunteer.known_as}"
                on.click={await take_back(volunteer)}
              >
                "Take back"
              </button>
            }
          </li>
        }
      </ul>
    </section>
  }
}
