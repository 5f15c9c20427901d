// The mail about changes. It's worked out from the data before and after each change, and saved
// with it. So no route can forget it, and a refused act sends nothing.
import server/private_rows
import server/saved_state { Tx }
import ./access
import ./board
import ./letters { Letter, News, VisitEvent }
import ./outbox
import ./rules
import ./state { State, Visit, Week }
import ./tables { is_unchanged }

pub fn post(before: State, edit after: State, edit tx: Tx) {
  claim never uses private_rows.read_as

  spec author_id = old tx.user_id
  claim outbox.adds_only(
    State { ..old after, hard_weeks_told: after.hard_weeks_told },
    after,
    (id, letter) => id != author_id and is_true_of_change(before, old after, id, letter),
  )

  var found = about_visits(before, after, tx.now) + about_counts(before, after, tx.now)
  if newly_hard(before, after, tx) is some(week) {
    after.hard_weeks_told.put((week, tx.user_id), tx.now)
    coordinators = tx.members.list().items.filter(access.is_coordinator)
    for member in coordinators { found.push((member.id, :hard_week)) }
  }

  for (reader_id, news) in found {
    invariant outbox.adds_only(
      State { ..old after, hard_weeks_told: after.hard_weeks_told },
      after,
      (id, letter) => id != author_id and is_true_of_change(before, old after, id, letter),
    )

    if reader_id == tx.user_id { continue }
    outbox.post(edit after, edit tx, reader_id, Letter { written: tx.now, news: [news] })
  }
}

spec fn is_true_of_change(before: State, after: State, id: Str, letter: Letter) -> Bool {
  letter.morning_of is none
    and (every news in letter.news { rules.is_true_and_theirs(before, after, none, id, news) })
}

fn about_visits(before: State, after: State, now: Moment) -> List<(Text, News)> {
  claim every it in result { rules.is_true_and_theirs(before, after, none, it.0, it.1) }

  if is_unchanged(before.visits, after.visits) { return [] }

  var found = List<(Text, News)>()
  for (id, visit) in after.visits_in(after.today(now).monday()) {
    event = what_happened(before.visits.get(id), visit) else continue
    found.push((visit.family_id, letters.for_family(after, id, visit, event)))
    found.push((visit.volunteer_id, letters.for_volunteer(after, id, visit, event)))
  }

  found
}

fn what_happened(was: Visit?, visit: Visit) -> VisitEvent? {
  earlier = was else return :taken
  if visit.progress is :canceled and earlier.progress is not :canceled { return :canceled }
  if visit.day != earlier.day { :moved(earlier.day) } else { none }
}

// Only confirming a plan changes the shares.
fn about_counts(before: State, after: State, now: Moment) -> List<(Text, News)> {
  claim every it in result { it.1 is :chores_to_take(_) }

  if is_unchanged(before.shares, after.shares) { return [] }

  earlier = board.counts(before, before.today(now))
  var found = List<(Text, News)>()
  for id, count in board.counts(after, after.today(now)) {
    if count > 0 and earlier.get(id) == 0 { found.push((id, :chores_to_take(count))) }
  }

  found
}

// Returns this week if a family in the group has just said that it's hard, for the first time.
fn newly_hard(before: State, after: State, tx: Tx) -> Week? {
  if after.hard_weeks.all_changes(before.hard_weeks, (_, _, said) => said is none) { return none }

  week = after.today(tx.now).monday()
  is_in_group = after.families.get(tx.user_id)?.standing == :active
  if is_in_group and not after.hard_weeks_told.has((week, tx.user_id)) { week } else { none }
}
