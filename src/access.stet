// Who may see and do what. Queries and mutations get their rows from these functions, and don't
// test the user themselves. An export that only coordinators may call takes `Staff` instead.
import calls
import server/backend { User }
import ./needs
import ./roles { Role }
import ./state { Family, State, Week }

pub fn is_coordinator(user: User) -> Bool { user.role >= Role.coordinator.rank() }

pub fn own_family(db: State, user: User) -> Family {
  db.families.get(user.id) else fail calls.not_found("You haven't signed up as a family.")
}

pub fn newcomer_count(db: State, user: User) -> Int {
  if not is_coordinator(user) { return 0 }
  db.families.all().values().count(family => family.standing is :waiting)
    + db.volunteers.all().values().count(standing => standing is :waiting)
}

pub fn check_volunteer(db: State, user_id: Str) {
  if db.volunteers.get(user_id) != :active {
    fail calls.forbidden("That's for volunteers whom a coordinator has welcomed.")
  }
}

// The families whose open chores this user may see, newest first.
pub fn families_to_help(db: State, user: User, week: Week) -> List<(Text, Family)> {
  if db.volunteers.get(user.id) != :active { return [] }
  needs.line(db, week).filter(((id, _)) => id != user.id)
}

pub fn check_may_help(db: State, user_id: Str, family_id: Str) {
  check_volunteer(db, user_id)
  if family_id == user_id {
    fail calls.forbidden("You can't take your own family's chore.")
  }
}
