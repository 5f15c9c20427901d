// The tests behind `State.rules`. Each compares the data before a change with the data after it.
import ./state { State }

// Whoever is making the change.
pub data Author { id: Text, is_coordinator: Bool }

pub fn own_names(before: State, after: State, author: Author) -> Bool {
  author.is_coordinator or after.names.all_changes(before.names, (id, _, _) => id == author.id)
}

pub fn own_families(before: State, after: State, author: Author) -> Bool {
  after.families.all_changes(before.families, (id, was, family) => {
    id == author.id
      or (author.is_coordinator
        and was?.details == family?.details
        and was?.wishes == family?.wishes)
  })
}

pub fn coordinator_decides_standing(before: State, after: State, author: Author) -> Bool {
  if author.is_coordinator { return true }
  after.families.all_changes(before.families, (_, was, family) => {
    family?.standing == (was?.standing else :waiting)
  })
    and after.volunteers.all_changes(before.volunteers, (id, was, standing) => {
      id == author.id and standing == (was else :waiting)
    })
}

pub fn coordinator_sets_allowance(before: State, after: State, author: Author) -> Bool {
  author.is_coordinator or after.policy == before.policy
}

pub fn own_offers(before: State, after: State, author: Author) -> Bool {
  after.offers.all_changes(before.offers, (key, _, _) => {
    key.1 == author.id and before.volunteers.get(author.id) == :active
  })
}
