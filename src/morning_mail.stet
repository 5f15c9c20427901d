// The morning mail, which is worked out once for each date.
import time
import tzdata
import zone { LocalTime }
import server/jobs
import server/members { Member }
import server/private_rows
import server/rules as callers
import server/saved_state { Tx }
import ./access
import ./board
import ./letters { Letter, News }
import ./needs
import ./outbox
import ./plan
import ./rules
import ./state { database, State, Week, next_week }
import ./terms

// `State.morning_alarm` has just this row.
const alarm = "morning"

// Works out each morning's mail until the server stops.
pub fn run() {
  database.change(callers.no_caller(), (db, tx) => look_again(edit db, tx.now))
  jobs.when_due(database, db => db.morning_alarm.times(it => it.rings), wake)
}

// Call this whenever 8:00 may have moved. It's safe at any time, since no date is done twice.
pub fn look_again(edit db: State, now: Moment) { db.morning_alarm.put(alarm, now) }

fn wake(edit db: State, edit tx: Tx, _alarm: Str) {
  today = db.today(tx.now)
  if tx.now < eight_on(db, today) { return db.morning_alarm.put(alarm, eight_on(db, today)) }

  tomorrow = today.plus_days(1) else panic("the calendar has run out")
  db.morning_alarm.put(alarm, eight_on(db, tomorrow))
  if db.mornings.has(today) { return }
  db.mornings.put(today, tx.now)
  post_all(edit db, edit tx, today)
}

fn post_all(edit db: State, edit tx: Tx, today: time.Date) {
  claim never uses private_rows.read_as
  claim outbox.adds_only(old db, db, (id, letter) => {
    letter.morning_of == today and are_true(old db, today, id, letter.news)
  })

  for (reader_id, news) in news_for_everyone(db, tx.members.list().items, today) {
    invariant outbox.adds_only(old db, db, (id, letter) => {
      letter.morning_of == today and are_true(old db, today, id, letter.news)
    })

    outbox.post(edit db, edit tx, reader_id, Letter { written: tx.now, morning_of: today, news })
  }
}

spec fn are_true(db: State, today: time.Date, reader_id: Str, told: [News]) -> Bool {
  every news in told { rules.is_true_and_theirs(db, db, today, reader_id, news) }
}

const eight = time.TimeOfDay { hour: 8, minute: 0, second: 0, ms: 0 }

fn eight_on(db: State, date: time.Date) -> Moment {
  local = tzdata.load(db.policy.zone) else return date.at(eight)
  match local.to_moment(LocalTime { date, time: eight }) {
    :unique(moment) | :ambiguous(moment, _) | :skipped(_, moment) => moment
  }
}

// The outbox leaves out whatever someone's standing doesn't allow.
fn news_for_everyone(db: State, everyone: [Member], today: time.Date) -> List<(Text, List<News>)> {
  claim every it in result { are_true(db, today, it.0, it.1) }

  (counts, for_office) = (board.counts(db, today), for_coordinators(db, today))
  everyone.map(member => {
    var news = for_family(db, today, member.id)
    if counts.get(member.id) is some(count) {
      news.append(for_volunteer(db, today, member.id, count))
    }

    if access.is_coordinator(member) { news.extend(for_office) }
    (member.id, news)
  })
}

fn for_family(db: State, today: time.Date, id: Str) -> List<News> {
  claim are_true(db, today, id, result)

  db.planned_visits_to(today.monday(), id)
    .filter(((_, visit)) => visit.day == today)
    .map(((visit_id, visit)) => letters.for_family(db, visit_id, visit, :today))
}

const saturday = 6

fn for_volunteer(db: State, today: time.Date, id: Str, count: Int) -> List<News> {
  claim are_true(db, today, id, result)

  planned = db.visits.all_with_key(it => it.planned_by, id).to_list()
  prove every it in planned {
    db.visits.row(it.0) == it.1 and it.1.volunteer_id == id and it.1.progress is :planned
  }

  var news = planned
    .filter(((_, visit)) => visit.day == today)
    .map(((visit_id, visit)) => letters.for_volunteer(db, visit_id, visit, :today))
  news.append(
    planned
      .filter(((_, visit)) => time.days_between(visit.day, today) == 1)
      .map(((visit_id, visit)) => letters.for_volunteer(db, visit_id, visit, :not_done))
  )

  if count > 0 { news.push(:chores_to_take(count)) }
  if today.weekday() == saturday and reminder(db, next_week(today.monday()), id) is some(it) {
    news.push(it)
  }

  news
}

fn reminder(db: State, week: Week, id: Str) -> News? {
  visits = db.offered(week, id) else return :no_offer
  if db.offers_usual(week, id) and visits > 0 { :usual_offer(visits) } else { none }
}

fn for_coordinators(db: State, today: time.Date) -> List<News> {
  claim every news in result { news.visit() is none }

  var news = List<News>()
  if plan.has_visits_to_confirm(db, today) { news.push(:plan_to_confirm) }
  if not plan.date_changes(db, today.monday()).is_empty() { news.push(:date_to_confirm) }
  for name in waiting_families(db, today) { news.push(:no_volunteer(name)) }
  if db.newcomer_count() > 0 { news.push(:sign_ups(db.newcomer_count())) }
  news
}

// These are the only names that a coordinator is mailed, and a hard week has no part in them.
fn waiting_families(db: State, today: time.Date) -> List<Text> {
  claim every name: Text {
    result.has(name) == (any id: Text {
      db.families.row(id)?.details.name == name
        and terms.is_asking(db, today, id)
        and terms.visits_to(db, today.monday(), id) == 0
    })
  }

  needs.line(db, today.monday())
    .filter(((id, _)) => needs.is_waiting(db, today, id))
    .map(((_, family)) => family.details.name)
}
