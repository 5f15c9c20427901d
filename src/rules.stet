// The tests behind `State.rules`. Each compares the data before a change with the data after it.
import ./state { State }

// Whoever is making the change.
pub data Author { id: Text, is_coordinator: Bool }

pub fn own_names(before: State, after: State, author: Author) -> Bool {
  author.is_coordinator or after.names.all_changes(before.names, (id, _, _) => id == author.id)
}

pub fn own_families(before: State, after: State, author: Author) -> Bool {
  after.families.all_changes(before.families, (id, _, _) => id == author.id)
}
