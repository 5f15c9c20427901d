// Who may see and do what. Queries and mutations get their rows from these functions, and don't
// test the user themselves. An export that only coordinators may call takes `Staff` instead.
import calls
import server/backend { User }
import ./roles { Role }
import ./state { Family, State }

pub fn is_coordinator(user: User) -> Bool { user.role >= Role.coordinator.rank() }

pub fn own_family(db: State, user: User) -> Family {
  db.families.get(user.id) else fail calls.not_found("You haven't signed up as a family.")
}

pub fn newcomer_count(db: State, user: User) -> Int {
  if not is_coordinator(user) { return 0 }
  db.families.all().values().count(family => family.standing is :waiting)
    + db.volunteers.all().values().count(standing => standing is :waiting)
}

pub fn check_volunteer(db: State, user_id: Str) {
  if db.volunteers.get(user_id) != :active {
    fail calls.forbidden("That's for volunteers whom a coordinator has welcomed.")
  }
}
