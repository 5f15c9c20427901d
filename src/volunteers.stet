// What a volunteer tells the group about themselves.
import calls
import server/backend { User }
import ./state { State }

export mutation sign_up(user: User, edit db: State) {
  if db.volunteers.has(user.id) { fail calls.invalid("You've already signed up to volunteer.") }
  db.volunteers.insert(user.id, :waiting)
}
