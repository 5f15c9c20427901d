// The allowance that coordinators set, and the time zone that its weeks are counted in.
import calls { Edit }
import tzdata
import server/backend { Staff }
import ../share/taper { Taper }
import ./state { State }

pub data Settings { taper: Taper, zone: Text }

export query settings(_: Staff, db: State) -> Settings {
  Settings { taper: db.policy.taper, zone: db.policy.zone }
}

export query zones(_: Staff) -> List<Text> { tzdata.names() }

export mutation set_taper(_: Staff, edit db: State, change: Edit<Taper>) -> Taper {
  db.policy.taper = change.over(db.policy.taper)
  db.policy.taper
}

export mutation set_zone(_: Staff, edit db: State, change: Edit<Text?>) -> Text? {
  zone = change.over(some(db.policy.zone)) else ""
  if tzdata.load(zone) is none { fail calls.invalid("Choose a time zone from the list.") }
  db.policy.zone = zone
  zone
}
