// Where a family says what would help, and how much. Each change is saved as it's made.
import icons { Icon }
import extra/sortable { Sortable }
import ../../share/chores
import ../../share/chores { Chore }
import ../../src/families
import ../../src/state { VisitCount }
import ./parts { ChoreIcon }

pub view ChoreRanking(saved: List<Chore>) {
  live ranking = with_pending_moves(saved)

  // This keeps a dragged row from jumping back while its move is being saved.
  fn with_pending_moves(take list: List<Chore>) -> List<Chore> {
    for call in Server.families.place_chore.pending {
      list = chores.placed(list, call.args.chore, call.args.next)
    }

    list
  }

  if @ranking.is_empty() {
    <p class="empty">"Choose some chores below, starting with the one you'd welcome most."</p>
  } else {
    <Sortable
      class="ranking"
      items={@ranking}
      id={chore => chore}
      name={chore => Text(chore.label)}
      label="Chores, most welcome first"
      on.move={Server.families.place_chore(value.id, value.before)}
    >
      view row(chore) {
        <span class="rank">"{(@ranking.find(chore) else 0) + 1}"</span>
        <ChoreIcon chore={chore}/>
        <span class="chore-name">{chore.label}</span>
        <button
          class="ghost icon small"
          aria-label="Remove {chore.label}"
          on.click={await Server.families.drop_chore(chore)}
        >
          <Icon name={icons.x}/>
        </button>
      }
    </Sortable>
  }
  <div class="row choices">
    for chore in Chore.all if not @ranking.has(chore) key chore {
      <button
        class="small"
        aria-label="Add {chore.label}"
        on.click={Server.families.place_chore(chore, none)}
      >
        <Icon name={icons.plus}/>{chore.label}
      </button>
    }
  </div>
}

pub view HowMuchHelp(most_visits: VisitCount?, is_paused: Bool) {
  live chosen = if Server.families.set_most_visits.pending.last() is some(call) {
    call.args.most_visits
  } else {
    most_visits
  }

  live shown_as_paused = Server.families.set_paused.pending.last()?.args.is_paused else is_paused

  <label>
    "How many visits would you like?"
    <select value={@chosen} on.change={Server.families.set_most_visits(value)}>
      <option value="">"As many as we can have"</option>
      for count in 1..=5 key count {
        <option value="{count}">"No more than {count} a week"</option>
      }
    </select>
  </label>
  <label>
    <input
      type="checkbox"
      role="switch"
      checked={@shown_as_paused}
      on.change={Server.families.set_paused(checked)}
    />
    "Pause our visits for now"
  </label>
  if @shown_as_paused {
    <small class="muted">
      "A visit that already has a volunteer goes ahead unless you cancel it."
    </small>
  }
}
