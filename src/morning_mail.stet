// The morning mail, which is worked out once for each date.
import time
import tzdata
import zone { LocalTime }
import server/jobs
import server/members { Member }
import server/rules
import server/saved_state { Tx }
import ./access
import ./board
import ./letters { Letter, News }
import ./needs
import ./outbox
import ./plan
import ./state { database, State, next_week }

// `State.morning_alarm` has just this row.
const alarm = "morning"

// Works out each morning's mail until the server stops.
pub fn run() {
  database.change(rules.no_caller(), (db, tx) => look_again(edit db, tx.now))
  jobs.when_due(database, db => db.morning_alarm.times(it => it.rings), wake)
}

// Call this whenever 8:00 may have moved. It's safe at any time, since no date is done twice.
pub fn look_again(edit db: State, now: Moment) { db.morning_alarm.put(alarm, now) }

fn wake(edit db: State, edit tx: Tx, _alarm: Str) {
  today = db.today(tx.now)
  if tx.now < eight_on(db, today) { return db.morning_alarm.put(alarm, eight_on(db, today)) }

  tomorrow = today.plus_days(1) else panic("the calendar has run out")
  db.morning_alarm.put(alarm, eight_on(db, tomorrow))
  if db.mornings.has(today) { return }
  db.mornings.put(today, tx.now)
  for (reader_id, news) in news_for_everyone(db, tx.members.list().items, today) {
    outbox.post(edit db, edit tx, reader_id, Letter { written: tx.now, morning_of: today, news })
  }
}

const eight = time.TimeOfDay { hour: 8, minute: 0, second: 0, ms: 0 }

fn eight_on(db: State, date: time.Date) -> Moment {
  local = tzdata.load(db.policy.zone) else return date.at(eight)
  match local.to_moment(LocalTime { date, time: eight }) {
    :unique(moment) | :ambiguous(moment, _) | :skipped(_, moment) => moment
  }
}

// The outbox leaves out whatever someone's standing doesn't allow.
fn news_for_everyone(db: State, everyone: [Member], today: time.Date) -> List<(Text, List<News>)> {
  (counts, for_office) = (board.counts(db, today), for_coordinators(db, today))
  everyone.map(member => {
    var news = for_family(db, today, member.id)
    if counts.get(member.id) is some(count) {
      news.append(for_volunteer(db, today, member.id, count))
    }

    if access.is_coordinator(member) { news.extend(for_office) }
    (member.id, news)
  })
}

fn for_family(db: State, today: time.Date, id: Str) -> List<News> {
  db.visits
    .all_with_key(it => it.family, (today.monday(), id))
    .to_list()
    .filter(((_, visit)) => visit.progress is :planned and visit.day == today)
    .map(((visit_id, visit)) => letters.for_family(db, visit_id, visit, :today))
}

const saturday = 6

fn for_volunteer(db: State, today: time.Date, id: Str, count: Int) -> List<News> {
  planned = db.visits.all_with_key(it => it.unfinished, id).to_list()
  var news = planned
    .filter(((_, visit)) => visit.day == today)
    .map(((visit_id, visit)) => letters.for_volunteer(db, visit_id, visit, :today))
  news.append(
    planned
      .filter(((_, visit)) => time.days_between(visit.day, today) == 1)
      .map(((visit_id, visit)) => letters.for_volunteer(db, visit_id, visit, :not_done))
  )

  if count > 0 { news.push(:chores_to_take(count)) }
  if today.weekday() == saturday and not db.offers.has((next_week(today.monday()), id)) {
    news.push(:no_offer)
  }

  news
}

fn for_coordinators(db: State, today: time.Date) -> List<News> {
  var news = List<News>()
  if plan.has_visits_to_confirm(db, today) { news.push(:plan_to_confirm) }
  if not plan.date_changes(db, today.monday()).is_empty() { news.push(:date_to_confirm) }
  for (id, family) in needs.line(db, today.monday()) {
    if needs.is_waiting(db, today, id) { news.push(:no_volunteer(family.details.name)) }
  }

  if db.newcomer_count() > 0 { news.push(:sign_ups(db.newcomer_count())) }
  news
}
