// What the server saves, and the list of rules that every change has to follow. Rows are held in
// memory, and each change is synced to a log on disk before the reply is sent.
import calls
import fields
import time
import tzdata
import server/members
import server/private_rows { Private }
import server/saved_state { Tx }
import server/store
import ../share/chores { Chore }
import ../share/taper { Taper }
import ./access { Caller }
import ./change_mail
import ./letters { Letter }
import ./promises
import ./roles { Role }
import ./rules
import ./terms

// A form shows the message that follows each `where`.
pub type UserName = Text
  where not it.is_blank() and it.char_count() <= 100, "Enter a name of up to 100 characters."

pub type Neighborhood = Text where it.char_count() <= 60, "Keep this to 60 characters."

// `arrival` is a due date until the baby has come.
pub data FamilyDetails { name: UserName, neighborhood: Neighborhood, arrival: time.Date }

pub FamilyDetails is fields.Fields

// Every family and volunteer waits for a coordinator to welcome them.
pub type Standing = waiting | active | removed

pub type VisitCount = Int where 1 <= it <= 10, "Choose from 1 to 10 visits."

// What a family would like. `chores` has the most welcome first.
pub data Wishes { chores: List<Chore> = [], most_visits: VisitCount? = none }

pub data Family {
  details: FamilyDetails,
  signed_up: Moment,
  standing: Standing = :waiting,
  wishes: Wishes = Wishes {},
  is_paused: Bool = false,
}

pub type Address = Text where it.char_count() <= 200, "Keep the address to 200 characters."
pub type Phone = Text where it.char_count() <= 40, "Keep the number to 40 characters."
pub type NoteText = Text where it.char_count() <= 2_000, "Keep this to 2,000 characters."

pub data Notes { address: Address = "", phone: Phone = "", text: NoteText = "" }

// A week goes by the date of its Monday.
pub type Week = time.Date

pub fn next_week(week: Week) -> Week { week.plus_days(7) else panic("the calendar has run out") }

pub fn previous_week(week: Week) -> Week {
  week.plus_days(-7) else panic("the calendar has run out")
}

pub type OfferedVisits = Int where 0 <= it <= 7, "Choose from 0 to 7 visits."

pub type ExtraVisits = Int where 0 <= it <= 3, "Choose from 0 to 3 extra visits."

pub type Progress = planned | done | canceled

// A visit is saved when a volunteer takes a chore.
pub data Visit {
  week: Week,
  family_id: Text,
  volunteer_id: Text,
  chore: Chore,
  day: time.Date,
  progress: Progress = :planned,
}

pub data VisitIndexes {
  // Every visit, even a canceled one.
  week: store.Index<Week>,
  pair: store.Index<(Week, Text, Text)>,  // by volunteer and family
  family_ever: store.Index<Text>,

  // The visits that count toward an allowance or an offer, which are those that aren't canceled.
  family: store.Index<(Week, Text)>,
  volunteer: store.Index<(Week, Text)>,

  // The planned visits, whatever their week.
  planned_by: store.Index<Text>,  // by volunteer
}

pub VisitIndexes is store.Indexes<Text, Visit> {
  fn add_keys(edit self, _id: Text, visit: Visit) {
    @week.add(visit.week)
    @pair.add((visit.week, visit.volunteer_id, visit.family_id))
    @family_ever.add(visit.family_id)
    if visit.progress is :canceled { return }
    @family.add((visit.week, visit.family_id))
    @volunteer.add((visit.week, visit.volunteer_id))
    if visit.progress is :planned { @planned_by.add(visit.volunteer_id) }
  }
}

// What the coordinators have set for the whole group.
pub data Policy { zone: Text = "UTC", taper: Taper = Taper {}, outgoing: OutgoingTaper? = none }

// A taper that has been replaced stays until the end of its week, if families have already used
// more than the new one allows.
pub data OutgoingTaper { last_week: Week, taper: Taper }

pub fn Policy.taper_in(self, week: Week) -> Taper {
  if @outgoing is some(outgoing) and week <= outgoing.last_week { outgoing.taper } else { @taper }
}

pub type MailKind = changes | morning
pub data MailSwitches { changes: Bool = true, morning: Bool = true }

pub data AlarmIndexes { rings: store.Due }

pub AlarmIndexes is store.Indexes<Text, Moment> {
  fn add_keys(edit self, _name: Text, time: Moment) { @rings.add(time) }
}

// A family or a volunteer goes by the id of its account.
pub type State {
  // By user id. Show these to others, and not email addresses.
  pub names: store.Table<Text, UserName> = store.Table(),
  pub families: store.Table<Text, Family> = store.Table(),

  // For a family whose arrival date has changed, the last one that a coordinator saw.
  pub former_arrivals: store.Table<Text, time.Date> = store.Table(),
  pub notes: store.Table<Text, Private<Notes>> = store.Table(),  // by family
  pub volunteers: store.Table<Text, Standing> = store.Table(),
  pub offers: store.Table<(Week, Text), OfferedVisits> = store.Table(),  // by volunteer

  // By volunteer. It stands in for a week that has no row in `offers`, so read both by `offered`.
  pub usual_offers: store.Table<Text, OfferedVisits> = store.Table(),

  // When each family said that its week was hard, and what a coordinator has added for it.
  pub hard_weeks: store.Table<(Week, Text), Moment> = store.Table(),
  pub extras: store.Table<(Week, Text), ExtraVisits> = store.Table(),

  // How many visits a coordinator has confirmed for each family.
  pub shares: store.Table<(Week, Text), VisitCount> = store.Table(),
  pub visits: store.Table<Text, Visit, store.InMemory, VisitIndexes> = store.Table(),

  // By family and volunteer. It has the name that the volunteer went by at the time.
  pub turned_away: store.Table<(Text, Text), Text> = store.Table(),
  pub policy: Policy = Policy {},
  pub mail_switches: store.Table<Text, MailSwitches> = store.Table(),  // by user id

  // Mail that hasn't been sent yet, by reader and then in the order that it was written.
  pub outbox: store.Table<(Text, Text), Letter> = store.Table(),

  // When the coordinators were told of each family's hard week. It stays if that's taken back.
  pub hard_weeks_told: store.Table<(Week, Text), Moment> = store.Table(),

  // When each date's morning mail was worked out, and when to see whether another's is due.
  pub mornings: store.Table<time.Date, Moment> = store.Table(),
  pub morning_alarm: store.Table<Text, Moment, store.InMemory, AlarmIndexes> = store.Table(),
}

pub State is store.Tables

pub fn State.today(self, now: Moment) -> time.Date {
  tzdata.load(@policy.zone)?.to_local(now).date else time.date(now)
}

pub fn State.family(self, id: Str) -> Family {
  @families.get(id) else fail calls.not_found("There's no such family.")
}

pub fn State.family_name(self, id: Str) -> Text { @families.get(id)?.details.name else "" }

pub fn State.newcomer_count(self) -> Int {
  @families.all().values().count(family => family.standing is :waiting)
    + @volunteers.all().values().count(standing => standing is :waiting)
}

pub fn State.visits_in(self, week: Week) -> List<(Text, Visit)> {
  @visits.all_with_key(it => it.week, week).to_list()
}

pub fn State.planned_visits_to(self, week: Week, family_id: Str) -> List<(Text, Visit)> {
  claim every id: Text {
    if @visits.row(id) is some(visit)
        and visit.week == week
        and visit.family_id == family_id
        and visit.progress is :planned {
      result.has((id, visit))
    }
  }

  theirs = @visits.all_with_key(it => it.family, (week, family_id)).to_list()
  theirs.filter(((_, visit)) => visit.progress is :planned)
}

// Whether any visit, even a canceled one, is in this week or a later one.
pub fn State.has_visits_from(self, week: Week) -> Bool {
  claim result == (any id: Text { @visits.row(id) is some(visit) and visit.week >= week })

  @visits.all().values().any(visit => visit.week >= week)
}

pub fn State.taken_for(self, week: Week, family_id: Str) -> Size {
  claim result == terms.visits_to(self, week, family_id)
  claim (result > 0) == (any id: Text {
    @visits.row(id) is some(visit)
      and visit.week == week
      and visit.family_id == family_id
      and visit.progress is not :canceled
  })

  @visits.count_by(it => it.family, (week, family_id))
}

pub fn State.taken_by(self, week: Week, volunteer_id: Str) -> Size {
  claim result == terms.visits_by(self, week, volunteer_id)

  @visits.count_by(it => it.volunteer, (week, volunteer_id))
}

// A volunteer's offer for this week or a later one, or none if they haven't said.
pub fn State.offered(self, week: Week, volunteer_id: Str) -> OfferedVisits? {
  claim (result else 0) == terms.offer(self, week, volunteer_id)
  claim if @offers.row((week, volunteer_id)) is some(given) { result == given }

  if @offers.get((week, volunteer_id)) is some(own) { own } else { @usual_offers.get(volunteer_id) }
}

// Whether that offer comes from their usual number.
pub fn State.offers_usual(self, week: Week, volunteer_id: Str) -> Bool {
  @usual_offers.has(volunteer_id) and not @offers.has((week, volunteer_id))
}

pub fn State.has_taken_from(self, week: Week, volunteer_id: Str, family_id: Str) -> Bool {
  claim result == terms.has_taken_from(self, week, volunteer_id, family_id)

  @visits.count_by(it => it.pair, (week, volunteer_id, family_id)) > 0
}

pub fn State.families_taken_from(self, week: Week, volunteer_id: Str) -> Size {
  claim result == terms.families_taken_from(self, week, volunteer_id)

  @families.all().keys().count(id => @has_taken_from(week, volunteer_id, id))
}

pub fn State.has_turned_away(self, family_id: Str, volunteer_id: Str) -> Bool {
  @turned_away.has((family_id, volunteer_id))
}

pub fn State.is_confirmed(self, week: Week) -> Bool { @shares.count_under(week) > 0 }

pub fn State.wants_mail(self, user_id: Str, kind: MailKind) -> Bool {
  switches = @mail_switches.get(user_id) else MailSwitches {}
  if kind is :changes { switches.changes } else { switches.morning }
}

pub const database = saved_state.Database<State>.new()

// Users sign in with an email address that they've shown is theirs. Their session is in a cookie.
pub const store_options: saved_state.Options = saved_state.Options {
  members: members.Options {
    token_transport: :cookie,
    names: :confirmed_emails,
    top_role: Role.admin.rank(),  // so that an admin who leaves can be removed by another
  },
}

pub State is saved_state.Stored {
  keeps_members = true
  keeps_jobs = true
  staff_role = Role.coordinator.rank()  // The lowest rank for an export that takes `Staff`.

  fn add_to_change(before: State, edit after: State, edit tx: Tx) {
    change_mail.post(before, edit after, edit tx)
  }

  // This runs after every change, and if a rule is broken, nothing is saved.
  fn rules(before: State, after: State, edit tx: Tx) {
    // A new table won't compile until it's listed here, as a reminder to give it a rule.
    State {
      names: _,
      families: _,
      former_arrivals: _,
      notes: _,
      volunteers: _,
      offers: _,
      usual_offers: _,
      hard_weeks: _,
      extras: _,
      shares: _,
      visits: _,
      turned_away: _,
      policy: _,
      mail_switches: _,
      outbox: _,
      hard_weeks_told: _,
      mornings: _,
      morning_alarm: _,
    } = after

    (author, today) = (Caller.making(tx), before.today(tx.now))

    // A change of time zone can make these differ.
    (old_week, week) = (today.monday(), after.today(tx.now).monday())

    rules_for_families(before, after, edit tx, author)
    rules_for_members(before, after, edit tx, author)
    rules_for_arrival_dates(before, after, edit tx, author, today)
    rules_for_visits(before, after, edit tx, author, today)
    rules_for_allowances_and_weeks(before, after, edit tx, author, old_week, week)
    rules_for_offers(before, after, edit tx, author, week)
    rules_for_plans(before, after, edit tx, author, today)
    rules_for_taking_a_chore(before, after, edit tx, today)
    rules_for_mail(before, after, edit tx, author, today)

    // These are proved and never run. The `if` leaves out the tests that break a rule on purpose.
    // They stay here because `rules` needs a `proved require` of its own, or those in the functions
    // above would have to hold of any two states, and not just of the changes that routes make.
    if not tx.skips_proof {
      proved require identical(after.shares, before.shares)
        or promises.is_fair_plan(
          before,
          today,
          :limit,
          id => terms.share(after, today.monday(), id),
        )

      proved require every id: Text {
        if before.visits.row(id) is none and after.visits.row(id) is some(taken) {
          promises.leaves_enough_for_those_ahead(before, today, taken.family_id)
        }
      }

      proved require if promises.has_no_later_visits(before, old_week) {
        promises.has_no_later_visits(after, week)
      }

      proof promises.the_rules_keep_it_within_allowances(before, after, old_week, week)
      proved require if promises.is_within_allowances(before, old_week) {
        promises.is_within_allowances(after, week)
      }

      proof promises.the_rules_keep_it_within_offers(before, after, old_week, week)
      proved require if promises.is_within_offers(before, old_week) {
        promises.is_within_offers(after, week)
      }

      proved require if promises.has_only_members_visits(before, old_week) {
        promises.has_only_members_visits(after, week)
      }

      proved require if promises.has_no_turned_away_visits(before, old_week) {
        promises.has_no_turned_away_visits(after, week)
      }

      proved require if promises.has_only_members_visits(before, old_week) {
        promises.only_gives_chores_to(author.id, before, after, old_week, week)
      }
    }
  }
}

// ## The rules, by subject
// Each `proved require` has the prover show that no mutation breaks its rule. Under the same name,
// rules.stet spells the rule out, and rules.tests breaks it on purpose.

fn rules_for_families(before: State, after: State, edit tx: Tx, author: Caller) {
  own_families = tx.keeps_rule(
    "only a family can change its details and its wishes",
    rules.own_families(before, after, author),
  )
  proved require own_families

  families_stay = tx.keeps_rule("a family is never erased", rules.families_stay(before, after))
  proved require families_stay

  own_hard_weeks = tx.keeps_rule(
    "only a family can say that its week is hard",
    rules.own_hard_weeks(before, after, author),
  )
  proved require own_hard_weeks

  own_notes =
    tx.keeps_rule("only a family can change its notes", rules.own_notes(before, after, author))
  proved require own_notes

  own_turned_away = tx.keeps_rule(
    "only a family can turn a volunteer away, or take them back",
    rules.own_turned_away(before, after, author),
  )
  proved require own_turned_away
}

fn rules_for_members(before: State, after: State, edit tx: Tx, author: Caller) {
  tx.guard_rule(
    "only a coordinator can set someone else's name",
    rules.own_names(before, after, author),
  )

  coordinator_decides_standing = tx.keeps_rule(
    "only a coordinator can welcome or remove someone",
    rules.coordinator_decides_standing(before, after, author),
  )
  proved require coordinator_decides_standing
}

fn rules_for_arrival_dates(
  before: State,
  after: State,
  edit tx: Tx,
  author: Caller,
  today: time.Date,
) {
  changed_dates_stay_marked = tx.keeps_rule(
    "a changed arrival date stays marked until a coordinator has seen it",
    rules.changed_dates_stay_marked(before, after, author),
  )
  proved require changed_dates_stay_marked

  later_date_leaves_no_visit = tx.keeps_rule(
    "changing an arrival date to after today leaves that family no visit planned this week",
    rules.later_date_leaves_no_visit(before, after, today),
  )
  proved require later_date_leaves_no_visit

  new_date_cancels_no_more = tx.keeps_rule(
    "a new arrival date cancels only its family's planned visits this week, and only if it's after today",
    rules.new_date_cancels_no_more(before, after, today),
  )
  proved require new_date_cancels_no_more
}

fn rules_for_visits(before: State, after: State, edit tx: Tx, author: Caller, today: time.Date) {
  own_visits = tx.keeps_rule(
    "only a volunteer can take a chore, in their own name, for another family",
    rules.own_visits(before, after, author),
  )
  proved require own_visits

  visits_stay = tx.keeps_rule("a visit is never erased or moved", rules.visits_stay(before, after))
  proved require visits_stay

  volunteer_reports_progress = tx.keeps_rule(
    "only its volunteer can change a visit, though its family or a coordinator can cancel it",
    rules.volunteer_reports_progress(before, after, author, today.monday()),
  )
  proved require volunteer_reports_progress

  nothing_done_early = tx.keeps_rule(
    "a visit isn't marked done before its day",
    rules.nothing_done_early(before, after, today),
  )
  proved require nothing_done_early
}

fn rules_for_allowances_and_weeks(
  before: State,
  after: State,
  edit tx: Tx,
  author: Caller,
  old_week: Week,
  week: Week,
) {
  coordinator_sets_allowance = tx.keeps_rule(
    "only a coordinator can set the allowance",
    rules.coordinator_sets_allowance(before, after, author),
  )
  proved require coordinator_sets_allowance

  weeks_stay_over = tx.keeps_rule(
    "a new time zone never goes back to a week's visits, or to before them",
    rules.weeks_stay_over(after, old_week, week),
  )
  proved require weeks_stay_over

  within_allowances = tx.keeps_rule(
    "no family has more visits than its allowance",
    rules.within_allowances(before, after, old_week, week),
  )
  proved require within_allowances
}

fn rules_for_offers(before: State, after: State, edit tx: Tx, author: Caller, week: Week) {
  own_offers = tx.keeps_rule(
    "only a volunteer can say how many visits they can make",
    rules.own_offers(before, after, author),
  )
  proved require own_offers

  own_usual_offers = tx.keeps_rule(
    "only a volunteer in the group can change their usual number",
    rules.own_usual_offers(before, after, author),
  )
  proved require own_usual_offers

  weekly_offers_stay = tx.keeps_rule(
    "changing a usual number leaves each week's own number as it is",
    rules.weekly_offers_stay(before, after),
  )
  proved require weekly_offers_stay

  within_offers = tx.keeps_rule(
    "no volunteer has more visits than they offered",
    rules.within_offers(before, after, week),
  )
  proved require within_offers
}

fn rules_for_plans(before: State, after: State, edit tx: Tx, author: Caller, today: time.Date) {
  coordinator_confirms = tx.keeps_rule(
    "only a coordinator can confirm visits",
    rules.coordinator_confirms(before, after, author),
  )
  proved require coordinator_confirms

  // `State.rules` ends with the proof that a plan is fair. This is a second opinion, at run time.
  tx.guard_rule("a confirmed plan is fair", rules.plan_is_fair(before, after, today))
}

fn rules_for_taking_a_chore(before: State, after: State, edit tx: Tx, today: time.Date) {
  only_confirmed_visits = tx.keeps_rule(
    "nobody takes a visit that isn't confirmed",
    rules.only_confirmed_visits(before, after, today),
  )
  proved require only_confirmed_visits

  only_open_chores = tx.keeps_rule(
    "nobody takes a chore that has closed for lack of offers",
    rules.only_open_chores(before, after, today),
  )
  proved require only_open_chores

  first_visits_come_first = tx.keeps_rule(
    "no family gets a second visit until every family that's asking has one",
    rules.first_visits_come_first(before, after, today),
  )
  proved require first_visits_come_first

  within_ten_families = tx.keeps_rule(
    "no volunteer takes chores from more than ten families in a week",
    rules.within_ten_families(before, after),
  )
  proved require within_ten_families
}

fn rules_for_mail(before: State, after: State, edit tx: Tx, author: Caller, today: time.Date) {
  own_switches = tx.keeps_rule(
    "nobody can change someone else's mail switches",
    rules.own_switches(before, after, author),
  )
  proved require own_switches

  visit_mail_is_true = tx.keeps_rule(
    "a mail about a visit is true, and is for its family or its volunteer",
    rules.visit_mail_is_true(before, after),
  )
  proved require visit_mail_is_true

  nobody_hears_of_own_act = tx.keeps_rule(
    "nobody is mailed about their own act",
    rules.nobody_hears_of_own_act(before, after, author),
  )
  proved require nobody_hears_of_own_act

  each_morning_once = tx.keeps_rule(
    "no date's morning mail is worked out twice",
    rules.each_morning_once(before, after, today),
  )
  proved require each_morning_once
}
