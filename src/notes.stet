// A family's private notes. access.notes decides who may read them.
import calls { Edit }
import server/backend { Now, User }
import server/private_rows { Private }
import ./access
import ./state { Notes, State }

// What the page is sent, and may edit. It's kept apart from `Notes`, so that a field which is added
// to the saved notes doesn't reach a volunteer, or come from a browser, until it's listed here.
pub data NoteFields {
  address: state.Address = "",
  phone: state.Phone = "",
  text: state.NoteText = "",
}

fn as_fields(notes: Notes) -> NoteFields {
  NoteFields { address: notes.address, phone: notes.phone, text: notes.text }
}

export query mine(user: User, db: State, now: Now) -> NoteFields {
  as_fields(access.notes(db, user, now, user.id) else Notes {})
}

// Gives none if the user may not read them, which a volunteer's screen meets as it catches up with
// a canceled visit.
export query of_family(user: User, db: State, now: Now, family_id: Text) -> NoteFields? {
  access.notes(db, user, now, family_id).map(as_fields)
}

export mutation save(user: User, edit db: State, now: Now, change: Edit<NoteFields>) -> NoteFields {
  _ = access.own_family(db, user)
  typed = change.over(mine(user, db, now))
  notes = Notes { address: typed.address, phone: typed.phone, text: typed.text }
  db.notes.put(user.id, Private(user.id, notes))
  typed
}
