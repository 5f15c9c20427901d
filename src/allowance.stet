// The allowance that coordinators set, and the time zone that its weeks are counted in.
import calls { Edit }
import tzdata
import server/backend { Now, Staff, Tx }
import ../share/taper { Taper }
import ./morning_mail
import ./needs
import ./state { OutgoingTaper, Policy, State, Week }
import ./terms

// `is_deferred` says that `taper` only begins next week.
pub data Settings { taper: Taper, is_deferred: Bool, zone: Text }

export query settings(_: Staff, db: State, now: Now) -> Settings {
  Policy { taper, zone, .. } = db.policy
  Settings { taper, is_deferred: db.policy.taper_in(db.today(now).monday()) != taper, zone }
}

export query zones(_: Staff) -> List<Text> { tzdata.names() }

// The new taper begins at once, unless that would leave a family with more visits than it allows.
export mutation set_taper(_: Staff, edit db: State, edit tx: Tx, change: Edit<Taper>) -> Taper {
  spec this_week = old db.today(tx.now).monday()

  // Which setting is in force this week, and in every later one.
  claim if succeeds {
    spec at_once = State { ..old db, policy: Policy { taper: result } }
    spec is_too_late = any id: Text {
      old db.families.row(id) is not none
        and terms.visits_to(old db, this_week, id) > terms.allowance(at_once, this_week, id)
    }

    terms.setting(db, this_week)
      == (if is_too_late { terms.setting(old db, this_week) } else { result })
  }

  claim if succeeds {
    every later: Week { later <= this_week or terms.setting(db, later) == result }
  }

  week = db.today(tx.now).monday()
  outgoing = OutgoingTaper { last_week: week, taper: db.policy.taper_in(week) }
  db.policy = Policy { ..db.policy, taper: change.over(db.policy.taper), outgoing: none }
  if db.families.all().keys().any(id => needs.is_over_allowance(db, week, id)) {
    db.policy.outgoing = outgoing
  }

  db.policy.taper
}

// Around midnight on Sunday, a new zone can change which week it is.
export mutation set_zone(_: Staff, edit db: State, edit tx: Tx, change: Edit<Text?>) -> Text? {
  zone = change.over(some(db.policy.zone)) else ""
  if tzdata.load(zone) is none { fail calls.invalid("Choose a time zone from the list.") }
  old_week = db.today(tx.now).monday()
  db.policy.zone = zone
  week = db.today(tx.now).monday()
  if week != old_week and db.has_visits_from(week) {
    fail calls.invalid(
      "It's another week there just now, and visits have already been taken. Choose this zone once it's Monday in both places."
    )
  }

  morning_mail.look_again(edit db, tx.now)
  zone
}
