// The tests behind `State.rules`. Each compares the data before a change with the data after it.
import time
import ./needs
import ./state { State }

// Whoever is making the change.
pub data Author { id: Text, is_coordinator: Bool }

pub fn own_names(before: State, after: State, author: Author) -> Bool {
  author.is_coordinator or after.names.all_changes(before.names, (id, _, _) => id == author.id)
}

pub fn own_families(before: State, after: State, author: Author) -> Bool {
  after.families.all_changes(before.families, (id, was, family) => {
    id == author.id
      or (author.is_coordinator
        and was?.details == family?.details
        and was?.wishes == family?.wishes)
  })
}

pub fn coordinator_decides_standing(before: State, after: State, author: Author) -> Bool {
  if author.is_coordinator { return true }
  after.families.all_changes(before.families, (_, was, family) => {
    family?.standing == (was?.standing else :waiting)
  })
    and after.volunteers.all_changes(before.volunteers, (id, was, standing) => {
      id == author.id and standing == (was else :waiting)
    })
}

pub fn coordinator_sets_allowance(before: State, after: State, author: Author) -> Bool {
  author.is_coordinator or after.policy == before.policy
}

pub fn own_offers(before: State, after: State, author: Author) -> Bool {
  after.offers.all_changes(before.offers, (key, _, _) => {
    key.1 == author.id and before.volunteers.get(author.id) == :active
  })
}

pub fn coordinator_confirms(before: State, after: State, author: Author) -> Bool {
  after.shares.all_changes(before.shares, (_, _, _) => author.is_coordinator)
}

// The sharing is proved, and this checks what's fed to it and what's saved of its answer.
pub fn plan_is_fair(before: State, after: State, today: time.Date) -> Bool {
  if after.shares.all_changes(before.shares, (_, _, _) => false) { return true }

  week = today.monday()
  var is_anyone_left_out = false, has_second_visit = false, total = 0
  for id in after.families.all().keys() {
    (share, limit) = (after.shares.get((week, id)) else 0, needs.limit(after, today, id))
    if share > limit { return false }
    if share == 0 and limit > 0 { is_anyone_left_out = true }
    if share > 1 { has_second_visit = true }
    total += share
  }

  after.shares.all_changes(before.shares, (key, _, _) => key.0 == week)
    and not (has_second_visit and is_anyone_left_out)
    and total <= needs.spare_visits(after, week)
}
