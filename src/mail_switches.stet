// Each person's switches for the two kinds of mail. Mail about accounts ignores them.
import server/backend { User }
import ./state { MailKind, State }

// What the page is sent. It's kept apart from `MailSwitches`, as Stet asks, so that a field which
// is added to the saved row isn't sent too.
pub data Switches { changes: Bool, morning: Bool }

export query mine(user: User, db: State) -> Switches {
  Switches { changes: db.wants_mail(user.id, :changes), morning: db.wants_mail(user.id, :morning) }
}

export mutation set(user: User, edit db: State, kind: MailKind, is_on: Bool) {
  claim if succeeds { db.wants_mail(user.id, kind) == is_on }

  var switches = db.mail_switches.get(user.id) else state.MailSwitches {}
  match kind {
    :changes => switches.changes = is_on
    :morning => switches.morning = is_on
  }

  db.mail_switches.put(user.id, switches)
}
