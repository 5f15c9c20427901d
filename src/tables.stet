// A test of a table, for the rules and for the mail about changes.
import server/store { Indexes, Place, SavedKey, Table }

// Whether a change has added, edited and removed no row. `all_changes` tries its test on just those
// rows, so one that's always false only passes if there are none.
pub inline fn is_unchanged<K: SavedKey, V: Copy + Owned + Equal, In: Place<V>, By: Indexes<K, V>>(
  before: Table<K, V, In, By>,
  after: Table<K, V, In, By>,
) -> Bool {
  after.all_changes(before, (_, _, _) => false)
}
