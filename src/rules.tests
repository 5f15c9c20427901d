// These tests break each rule on purpose. The mutations never do, so nothing else would notice if
// one were weakened. They're in the order of rules.stet, each under its rule's name.
import server/private_rows { Private }
import server/saved_state
import ./helpers { date, details_of }
import ./letters { Letter, News, VisitEvent, VisitNews }
import ./roles { Role }
import ./state { Family, Notes, Progress, Wishes }

const now = date("2027-03-03").start_of_day()
const week = date("2027-03-01")

fn family(arrival: Str) -> Family {
  Family {
    details: details_of("A", arrival),
    signed_up: now,
    standing: :active,
    wishes: Wishes { chores: [:meal] },
  }
}

// Ann is allowed four visits and Bo one. Vic has offered six.
fn sample() -> State {
  var db = State {}
  db.families.put("ann", family("2027-02-27"))
  db.families.put("bo", family("2027-01-01"))
  db.volunteers.put("vic", :active)
  db.offers.put((week, "vic"), 6)
  db
}

// Returns the words of the first rule that this edit would break, or "". Cora is the coordinator.
fn broken_by(
  user_id: Str,
  before: State = sample(),
  at: Moment = now,
  make_edit: fn(edit State),
) -> Text {
  role = if user_id == "cora" { Role.coordinator } else { Role.member }
  var after = copy before, tx = saved_state.fake_tx(user_id, at, role.rank())
  make_edit(edit after)
  saved_state.run_rules(before, after, edit tx)
  if tx.broken_rule is some(rule) { "{rule.text()}" } else { "" }
}

// Saves a family as it would itself, with the date that it had.
fn put_marked(edit db: State, id: Str, changed: Family) {
  db.former_arrivals.put(id, db.family(id).details.arrival)
  db.families.put(id, changed)
}

fn set_shares(edit db: State, ann: Int, bo: Int) {
  if ann > 0 { db.shares.put((week, "ann"), ann) }
  if bo > 0 { db.shares.put((week, "bo"), bo) }
}

fn visit_to(family_id: Str, volunteer_id: Str = "vic") -> Visit {
  Visit { week, family_id, volunteer_id, chore: :meal, day: week }
}

// Two visits are confirmed for Ann and one for Bo, and Vic has taken Ann's first.
fn under_way() -> State {
  var db = sample()
  set_shares(edit db, 2, 1)
  db.visits.put("1", visit_to("ann"))
  db
}

fn broken_by_taking(user_id: Str, visit: Visit, before: State = under_way()) -> Text {
  broken_by(user_id, before, db => db.visits.put("new", visit))
}

// ## Families

// ### own_families

test "only a family can change its details and its wishes" {
  moved =
    each(family("2027-02-28"), Family { ..family("2027-02-27"), wishes: Wishes { chores: [:dog] } })
  expect broken_by("ann", db => put_marked(edit db, "ann", moved)) == ""
  expect broken_by(each("bo", "cora"), db => db.families.put("ann", moved)).contains("its details")
}

// ### families_stay

test "a family is never erased" {
  expect broken_by("ann", db => db.families.remove("ann")).contains("never erased")
}

// ### own_hard_weeks

test "only a family can say that its week is hard" {
  expect broken_by("ann", db => db.hard_weeks.put((week, "ann"), now)) == ""
  expect broken_by(each("bo", "cora"), db => db.hard_weeks.put((week, "ann"), now))
    .contains("week is hard")
}

// ### own_notes

test "only a family can change its notes" {
  (hers, his) = (Private("ann", Notes {}), Private("bo", Notes {}))
  expect broken_by("ann", db => db.notes.put("ann", hers)) == ""
  expect broken_by("ann", db => db.notes.put("ann", his)).contains("its notes")
  expect broken_by(each("bo", "cora"), db => db.notes.put("ann", hers)).contains("its notes")
}

// ### own_turned_away

test "only a family can turn a volunteer away, or take them back" {
  var listed = sample()
  listed.turned_away.put(("ann", "vic"), "Vic")
  user_id = each("ann", "bo", "vic", "cora")
  for broken in [
    broken_by(user_id, db => db.turned_away.put(("ann", "vic"), "Vic")),
    broken_by(user_id, listed, db => db.turned_away.remove(("ann", "vic"))),
  ] {
    expect if user_id == "ann" { broken == "" } else { broken.contains("take them back") }
  }
}

// ## Members

// ### own_names

test "only a coordinator can set someone else's name" {
  expect broken_by(each("ann", "cora"), db => db.names.put("ann", "Ann")) == ""
  expect broken_by("bo", db => db.names.put("ann", "Ann")).contains("someone else's name")
}

// ### coordinator_decides_standing

test "only a coordinator can welcome or remove someone" {
  welcomed = family("2027-02-27")
  expect broken_by("cora", db => db.families.put("di", welcomed)).contains("its details")
  expect broken_by("di", db => db.families.put("di", welcomed)).contains("welcome or remove")
  expect broken_by("cora", db => db.volunteers.put("di", :active)) == ""
  expect broken_by("di", db => db.volunteers.put("di", :waiting)) == ""
  expect broken_by("di", db => db.volunteers.put("di", :active)).contains("welcome or remove")
  expect broken_by("di", db => db.volunteers.put("ed", :waiting)).contains("welcome or remove")
}

// ## Arrival dates

// ### changed_dates_stay_marked

test "a changed arrival date stays marked until a coordinator has seen it" {
  newborn = family("2027-03-01")
  expect broken_by("bo", db => db.families.put("bo", newborn)).contains("stays marked")

  var marked = sample()
  put_marked(edit marked, "bo", newborn)
  expect broken_by("cora", marked, db => db.former_arrivals.remove("bo")) == ""
  expect broken_by("bo", marked, db => db.former_arrivals.remove("bo")).contains("stays marked")
  expect broken_by("bo", marked, db => put_marked(edit db, "bo", family("2027-02-27")))
    .contains("stays marked")
  expect broken_by("cora", marked, db => db.former_arrivals.put("bo", date("2027-02-01")))
    .contains("stays marked")
}

// ### later_date_leaves_no_visit

// Ann has visits "1", "done" and "last week", and Bo has "bo". She changes her date, and these are
// canceled.
fn broken_by_new_date(arrival: Str, canceled: [Text]) -> Text {
  var before = under_way()
  before.visits.put("done", Visit { ..visit_to("ann"), progress: :done })
  before.visits.put("last week", Visit { ..visit_to("ann"), week: date("2027-02-22") })
  before.visits.put("bo", visit_to("bo"))

  // As their volunteer too, she may change any of them, so only the rules about dates can object.
  for id in before.visits.all().keys() {
    _ = before.visits.update(id, visit => { visit.volunteer_id = "ann" })
  }

  broken_by("ann", before, db => {
    put_marked(edit db, "ann", family(arrival))
    for id in canceled {
      _ = db.visits.update(id, visit => { visit.progress = :canceled })
    }
  })
}

test "changing an arrival date to after today leaves that family no visit planned this week" {
  expect broken_by_new_date("2027-03-04", ["1"]) == ""
  expect broken_by_new_date("2027-03-04", []).contains("no visit planned")
  expect broken_by_new_date("2027-03-03", []) == ""
}

// ### new_date_cancels_no_more

test "a new arrival date cancels nothing else" {
  expect broken_by_new_date(each("2027-03-03", "2027-02-28"), ["1"]).contains("cancels only")
  expect broken_by_new_date("2027-03-04", ["1", each("done", "last week", "bo")])
    .contains("cancels only")
}

// ## Visits

// ### own_visits

test "only a volunteer can take a chore, in their own name, for another family" {
  expect broken_by_taking("vic", visit_to("bo")) == ""
  expect broken_by_taking("cora", visit_to("bo")).contains("in their own name")
  expect broken_by_taking("ann", visit_to("bo", "ann")).contains("in their own name")
  expect broken_by_taking("vic", visit_to("vic")).contains("in their own name")
}

// ### visits_stay

test "a visit is never erased or moved" {
  moved = each(visit_to("bo"), visit_to("ann", "wes"))
  expect broken_by("cora", under_way(), db => db.visits.put("1", moved)).contains("never erased")
  expect broken_by("cora", under_way(), db => db.visits.remove("1")).contains("never erased")
}

test "a canceled visit doesn't come back" {
  var canceled = under_way()
  canceled.visits.put("1", Visit { ..visit_to("ann"), progress: :canceled })
  expect broken_by("vic", canceled, db => db.visits.put("1", visit_to("ann"))).contains("or moved")
}

// ### volunteer_reports_progress

fn broken_by_setting(user_id: Str, progress: Progress) -> Text {
  broken_by(user_id, under_way(), db => db.visits.put("1", Visit { ..visit_to("ann"), progress }))
}

test "only its volunteer can change a visit, though its family or a coordinator can cancel it" {
  expect broken_by_setting("vic", :done) == ""
  expect broken_by_setting(each("ann", "cora"), :done).contains("only its volunteer")
  expect broken_by_setting(each("vic", "ann", "cora"), :canceled) == ""
  expect broken_by_setting("bo", :canceled).contains("only its volunteer")
}

test "a coordinator can cancel a done visit in its own week, and its family can't" {
  var done = under_way()
  done.visits.put("1", Visit { ..visit_to("ann"), progress: :done })
  (user_id, days) = (each("ann", "cora"), each(0, 7))
  broken = broken_by(user_id, done, at: now + 24h * days, db => {
    db.visits.put("1", Visit { ..visit_to("ann"), progress: :canceled })
  })

  expect if user_id == "cora" and days == 0 {
    broken == ""
  } else {
    broken.contains("only its volunteer")
  }
}

// ### nothing_done_early

fn broken_by_finishing(day: Str) -> Text {
  done = Visit { ..visit_to("ann"), day: date(day), progress: :done }
  broken_by("vic", under_way(), db => db.visits.put("1", done))
}

test "a visit isn't marked done before its day" {
  expect broken_by_finishing("2027-03-03") == ""
  expect broken_by_finishing("2027-03-04").contains("before its day")
}

// ## Allowances and weeks

// ### coordinator_sets_allowance

test "only a coordinator can set the allowance" {
  expect broken_by("cora", db => { db.policy.taper.length = 20 }) == ""
  expect broken_by("ann", db => { db.policy.taper.length = 20 }).contains("set the allowance")
  expect broken_by("ann", db => db.extras.put((week, "ann"), 1)).contains("set the allowance")
  expect broken_by("ann", db => { db.policy.zone = "Asia/Tokyo" }).contains("set the allowance")
}

// ### weeks_stay_over

// As Monday begins in UTC, it's still Sunday in Lima.
fn broken_by_going_back(before: State, monday: Str) -> Text {
  broken_by("cora", before, at: date(monday).start_of_day(), db => {
    db.policy.zone = "America/Lima"
  })
}

test "a new time zone never goes back to a week's visits, or to before them" {
  monday = each("2027-03-01", "2027-03-08")
  expect broken_by_going_back(sample(), monday) == ""
  expect broken_by_going_back(under_way(), monday).contains("a new time zone")
  expect broken_by_going_back(under_way(), "2027-03-15") == ""
}

// ### within_allowances

test "no family has more visits than its allowance" {
  var db = under_way()
  db.shares.put((week, "bo"), 2)
  db.visits.put("2", visit_to("bo"))
  expect broken_by_taking("vic", visit_to("bo"), db).contains("its allowance")
  expect broken_by("cora", db, it => { it.policy.taper.length = 2 }).contains("its allowance")
  expect broken_by("bo", db, it => put_marked(edit it, "bo", family("2026-01-01")))
    .contains("its allowance")

  db.extras.put((week, "bo"), 1)
  expect broken_by_taking("vic", visit_to("bo"), db) == ""
}

test "the allowance is judged in the week that a change leads to" {
  var before = under_way()
  before.visits.put("2", visit_to("ann"))
  before.policy.taper.first_visits = 1
  var after = copy before
  after.policy.zone = "America/Lima"
  expect not within_allowances(before, after, date("2027-03-08"), week)
}

// ## Offers

// ### own_offers

test "only a volunteer can say how many visits they can make" {
  expect broken_by("vic", db => db.offers.put((week, "vic"), 5)) == ""
  expect broken_by("cora", db => db.offers.put((week, "vic"), 5)).contains("how many visits")
  expect broken_by("ann", db => db.offers.put((week, "ann"), 5)).contains("how many visits")
}

// ### own_usual_offers

test "only a volunteer in the group can change their usual number" {
  var db = sample()
  db.volunteers.put("wes", :active)
  db.usual_offers.put("vic", 2)
  (user_id, standing) =
    (each("vic", "wes", "cora"), each(state.Standing.active, :waiting, :removed))
  db.volunteers.put("vic", standing)
  for broken in [
    broken_by(user_id, db, it => it.usual_offers.put("vic", 3)),
    broken_by(user_id, db, it => it.usual_offers.remove("vic")),
  ] {
    expect if user_id == "vic" and standing is :active {
      broken == ""
    } else {
      broken.contains("their usual number")
    }
  }
}

// ### weekly_offers_stay

test "changing a usual number leaves each week's own number as it is" {
  is_removed = each(false, true)
  broken = broken_by("vic", db => {
    db.usual_offers.put("vic", 2)
    if is_removed { db.offers.remove((week, "vic")) } else { db.offers.put((week, "vic"), 2) }
  })

  expect broken.contains("each week's own number")
}

// ### within_offers

test "no volunteer has more visits than they offered" {
  var booked_up = under_way()
  booked_up.offers.put((week, "vic"), 1)
  expect broken_by_taking("vic", visit_to("bo"), booked_up).contains("than they offered")
  expect broken_by("vic", booked_up, db => db.offers.put((week, "vic"), 0)).contains("they offered")
}

test "no volunteer has more visits than a usual number that's their offer" {
  var db = under_way()
  db.usual_offers.put("vic", 1)
  expect broken_by("vic", db, it => it.usual_offers.put("vic", 0)) == ""

  db.offers.remove((week, "vic"))
  expect broken_by_taking("vic", visit_to("bo"), db).contains("than they offered")
  expect broken_by("vic", db, it => it.usual_offers.put("vic", 0)).contains("they offered")
  expect broken_by("vic", db, it => it.usual_offers.remove("vic")).contains("they offered")
  expect broken_by("vic", db, at: now + 24h * 7, it => it.usual_offers.remove("vic")) == ""
}

// ## Plans

// ### coordinator_confirms

test "only a coordinator can confirm visits" {
  expect broken_by("cora", db => set_shares(edit db, 4, 1)) == ""
  expect broken_by(each("ann", "vic"), db => set_shares(edit db, 4, 1)).contains("confirm visits")
}

// ### plan_is_fair

// Returns each split between Ann and Bo that a coordinator could save. Saving none is no change.
fn fair_splits(start: State, offered: Int) -> List<(Int, Int)> {
  var db = copy start
  db.offers.put((week, "vic"), offered)
  var splits = List<(Int, Int)>()
  for ann in 0..=6 {
    for bo in 0..=6 {
      if ann + bo == 0 { continue }
      broken = broken_by("cora", db, it => set_shares(edit it, ann, bo))
      if broken == "" { splits.push((ann, bo)) } else { expect broken.contains("is fair") }
    }
  }

  splits
}

test "a confirmed plan stays within the limits and the offers, and holds nothing back" {
  expect fair_splits(sample(), 6) == [(4, 1)]
  expect fair_splits(sample(), 4) == [(3, 1)]
  expect fair_splits(sample(), 2) == [(1, 1)]
  expect fair_splits(sample(), 0).is_empty()

  also_next_week = broken_by("cora", db => {
    set_shares(edit db, 4, 1)
    db.shares.put((date("2027-03-08"), "ann"), 1)
  })

  expect also_next_week.contains("is fair")
}

test "a confirmed plan goes in rounds, newest baby first" {
  var db = sample()
  expect fair_splits(db, 1) == [(1, 0)]
  db.families.put("bo", family("2027-02-28"))
  expect fair_splits(db, 1) == [(0, 1)] and fair_splits(db, 5) == [(2, 3)]

  // Visits that have a volunteer stay, and the other family catches up.
  for id in ["1", "2", "3"] { db.visits.put(id, visit_to("ann")) }
  expect fair_splits(db, 5) == [(3, 2)] and fair_splits(db, 7) == [(3, 4)]
}

test "a confirmed plan gives no family its own parent's offer" {
  var db = sample()
  db.volunteers.put("ann", :active)
  db.offers.put((week, "ann"), 3)
  expect fair_splits(db, 0) == [(0, 1)] and fair_splits(db, 2) == [(2, 1)]

  // Bo is now allowed four, and the second has to wait for Ann's first.
  db.families.put("bo", family("2027-02-26"))
  expect fair_splits(db, 0) == [(0, 1)] and fair_splits(db, 1) == [(1, 3)]
}

test "a confirmed plan breaks a tie by last week's visits, and then by who signed up first" {
  var db = sample()
  db.families.put("bo", Family { ..family("2027-02-27"), signed_up: now - 1h })
  expect fair_splits(db, 3) == [(1, 2)]
  db.shares.put((date("2027-02-22"), "bo"), 1)
  expect fair_splits(db, 3) == [(2, 1)]
}

// ## Taking a chore

// ### only_confirmed_visits

test "nobody takes a visit that isn't confirmed" {
  expect broken_by_taking("vic", visit_to("bo"), sample()).contains("isn't confirmed")
}

// ### only_open_chores

test "nobody takes a chore that has closed for lack of offers" {
  var db = sample()
  set_shares(edit db, 1, 1)
  db.offers.put((week, "vic"), 1)
  expect broken_by_taking("vic", visit_to("ann"), db) == ""
  expect broken_by_taking("vic", visit_to("bo"), db).contains("lack of offers")
}

// ### first_visits_come_first

test "no family gets a second visit until every family that's asking has one" {
  expect broken_by_taking("vic", visit_to("ann")).contains("second visit")

  var bo_has_one = under_way()
  bo_has_one.visits.put("2", visit_to("bo"))
  expect broken_by_taking("vic", visit_to("ann"), bo_has_one) == ""
}

// ### within_ten_families

// Vic has taken and canceled a visit to Ann, and to this many other families.
fn after_canceling(others: Int) -> State {
  var db = sample()
  set_shares(edit db, 1, 1)
  db.visits.put("ann", Visit { ..visit_to("ann"), progress: :canceled })
  for i in 0..others {
    db.families.put("{i}", family("2027-01-01"))
    db.visits.put("{i}", Visit { ..visit_to("{i}"), progress: :canceled })
  }

  db
}

test "no volunteer takes chores from more than ten families in a week" {
  expect broken_by_taking("vic", visit_to("bo"), after_canceling(8)) == ""
  expect broken_by_taking("vic", visit_to("bo"), after_canceling(9)).contains("ten families")

  // An earlier release may have let him go past ten.
  expect broken_by_taking("vic", visit_to("ann"), after_canceling(each(9, 12))) == ""
}

// ## Mail

// ### own_switches

test "nobody can change someone else's mail switches" {
  off = state.MailSwitches { morning: false }
  expect broken_by("ann", db => db.mail_switches.put("ann", off)) == ""
  expect broken_by(each("bo", "cora"), db => db.mail_switches.put("ann", off)).contains("switches")
}

// ### visit_mail_is_true

fn put_letter(edit db: State, reader_id: Str, news: News, morning_of: time.Date? = none) {
  db.outbox.put((reader_id, "a"), Letter { written: now, morning_of, news: [news] })
}

// Cora cancels Vic's visit to Ann, and this reader is told this.
fn broken_by_telling(reader_id: Str, news: News) -> Text {
  broken_by("cora", under_way(), db => {
    db.visits.put("1", Visit { ..visit_to("ann"), progress: :canceled })
    put_letter(edit db, reader_id, news)
  })
}

const true_news = VisitNews {
  visit_id: "1",
  event: :canceled,
  chore: :meal,
  day: week,
  other_name: "A",
}

test "a mail about a visit is for its family or its volunteer" {
  expect broken_by_telling("vic", :visit_to_make(true_news)) == ""
  expect broken_by_telling("ann", :visit_to_us(VisitNews { ..true_news, other_name: "" })) == ""
  expect broken_by_telling(each("ann", "bo"), :visit_to_make(true_news)).contains("is true")
  expect broken_by_telling("bo", :visit_to_us(VisitNews { ..true_news, other_name: "" }))
    .contains("is true")
}

test "a mail about a visit tells only of what happened" {
  untrue = each(
    VisitNews { ..true_news, visit_id: "2" },
    VisitNews { ..true_news, chore: :dog },
    VisitNews { ..true_news, day: date("2027-03-02") },
    VisitNews { ..true_news, other_name: "B" },
    VisitNews { ..true_news, event: each(VisitEvent.taken, :moved(week), :today, :not_done) },
  )
  expect broken_by_telling("vic", :visit_to_make(untrue)).contains("is true")
  expect broken_by("cora", under_way(), db => put_letter(edit db, "vic", :visit_to_make(true_news)))
    .contains("is true")
}

// ### nobody_hears_of_own_act

test "nobody is mailed about their own act" {
  expect broken_by("ann", db => put_letter(edit db, "cora", :hard_week)) == ""
  expect broken_by("cora", db => put_letter(edit db, "cora", :hard_week)).contains("own act")
}

// ### each_morning_once

fn work_out_today(edit db: State) {
  db.mornings.put(time.date(now), now)
  put_letter(edit db, "vic", :no_offer, morning_of: time.date(now))
}

test "no date's morning mail is worked out twice" {
  expect broken_by("", work_out_today) == ""
  expect broken_by("", db => put_letter(edit db, "vic", :no_offer, morning_of: time.date(now)))
    .contains("twice")

  monday_late = broken_by("", db => {
    db.mornings.put(week, now)
    put_letter(edit db, "vic", :no_offer, morning_of: week)
  })

  expect monday_late.contains("twice")

  var done = sample()
  done.mornings.put(time.date(now), now)
  expect broken_by("", done, work_out_today).contains("twice")
  expect broken_by("", done, db => db.mornings.remove(time.date(now))).contains("twice")
}
