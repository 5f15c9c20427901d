// The volunteers whom a family has turned away.
import widgets/dialog
import ../../src/turning_away { TurnedAway }

// A coordinator sees the list too, but only the family can change it.
pub view TurnedAwayList(volunteers: List<TurnedAway>, is_ours: Bool) {
  fn take_back(volunteer: TurnedAway) {
    is_sure = await dialog.confirm(
      "Take {volunteer.known_as} back?",
      detail: "They can then take your chores again, and read your notes while they hold one.",
      accept: "Take them back",
    )
    if is_sure { await Server.turning_away.take_back(volunteer.id) }
  }

  if not volunteers.is_empty() {
    <section id="turned-away" class="card stack">
      <hgroup>
        <h2>"Turned away"</h2>
        <p>
          if is_ours {
            "They can't take your chores. Only you and the coordinators see this list."
          } else {
            "They can't take this family's chores until it takes them back."
          }
        </p>
      </hgroup>
      <ul class="list">
        for volunteer in volunteers {
          <li tabindex="-1">
            <div>
              <strong>{volunteer.known_as}</strong>
              if volunteer.name != volunteer.known_as {
                <small>"Now goes by {volunteer.name}"</small>
              }
            </div>
            if is_ours {
              <button
                class="small"
                aria-label="Take back {volunteer.known_as}"
                on.click={await take_back(volunteer)}
              >
                "Take back"
              </button>
            }
          </li>
        }
      </ul>
    </section>
  }
}
