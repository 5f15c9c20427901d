// The kinds of help that a family can ask for.

pub table Chore | label: Str {
  meal          | "Bring a meal"
  nap           | "Mind the baby for a nap"
  laundry       | "Do the laundry"
  dishes        | "Wash up and tidy"
  groceries     | "Fetch groceries"
  siblings      | "Play with older kids"
  dog           | "Walk the dog"
  ride          | "Give a ride"
  company       | "Stay for a chat"
}

// Returns the ranking with `chore` just before `next`, or at the end if that isn't in it.
pub fn placed(ranking: [Chore], chore: Chore, next: Chore?) -> List<Chore> {
  var others = ranking.filter(it => it != chore)
  others.insert(others.find_where(it => it == next) else others.size, chore)
  others
}

expect placed([:meal, :nap, :dog], :dog, :meal) == [:dog, :meal, :nap]
expect placed([:meal, :nap, :dog], :meal, none) == [:nap, :dog, :meal]
expect placed([:meal], :ride, :dog) == [:meal, :ride]
