// A slow, plain model of a group, written from NOTES.md. It calls none of the server's code.
// People go by their position, and days and weeks are counted from Monday, March 1, 2027.
import ../share/chores { Chore }
import ../share/taper { Taper }

pub type Who = Int where 0 <= it <= 2
pub type Few = Int where 0 <= it <= 3

// None of these has daylight saving time.
pub table Zone | label: Str           | hours_ahead: Int {
  utc          | "UTC"                | 0
  pago_pago    | "Pacific/Pago_Pago"  | -11
  kiritimati   | "Pacific/Kiritimati" | 14
}

pub table Arrival  | day: Int {
  in_three_weeks   | 21
  on_wednesday     | 2
  on_saturday      | -2
  almost_two_weeks | -13
  two_weeks        | -14
  eleven_weeks     | -81
  last_year        | -365
}

pub type Wait = two_hours | days(Few) | until_monday

pub type VisitChange =
  | finish
  | undo
  | move_to_today
  | hand_back
  | cancel_at_home
  | cancel_at_office
  | turn_away

pub type Step =
  | offer(Who, Few)
  | offer_for_next_week(Who, Few)
  | set_usual(Who, Few?)
  | confirm
  | take_chore(volunteer: Who, family: Who)
  | change_visit(latest_but: Few, change: VisitChange)
  | take_back(family: Who, volunteer: Who)
  | pause(Who, Bool)
  | ask_for(Who, Few)
  | move_arrival(Who, Arrival)
  | add_extra(Who, Few)
  | set_taper(first: Few, step: Few, length: Few)
  | set_zone(Zone)
  | let_in(Who, Bool)
  | let_volunteer_in(Who, Bool)
  | pass_time(Wait)
  | say_hard(Who, Bool)
  | switch_mail(Who, is_morning: Bool, is_on: Bool)  // for both the family and the volunteer

pub fn taper_of(first: Few, step: Few, length: Few) -> Taper {
  Taper { first_visits: first + 1, step: step + 1, length: [1, 3, 12, 14][length] }
}

// Each family would welcome a meal, and then laundry. `most` is 0 if it wants all that it can have.
// `seen` is the last arrival that a coordinator saw.
pub data Family {
  arrival: Int,
  seen: Int,
  is_in: Bool = true,
  is_paused: Bool = false,
  most: Int = 0,
}

pub data Visit {
  day: Int,
  family: Who,
  volunteer: Who,
  chore: Chore,
  is_done: Bool = false,
  is_canceled: Bool = false,
}

pub fn Visit.week(self) -> Int { @day.floor_div(7) }

pub fn Visit.is_planned(self) -> Bool { not @is_done and not @is_canceled }

// The maps and `hard_weeks` are by week and person. If `are_parents`, each volunteer belongs to the
// family that has the same position.
pub data Model {
  families: List<Family>,
  are_parents: Bool,
  is_volunteer_in: List<Bool> = [true, true, true],
  hour: Int = 9,
  zone: Zone = :utc,
  taper: Taper = Taper {},
  next_taper: Taper = Taper {},
  offers: Map<(Int, Int), Int> = Map(),
  usual: List<Int?> = [none, none, none],
  hard_weeks: Set<(Int, Int)> = Set(),
  extras: Map<(Int, Int), Int> = Map(),
  shares: Map<(Int, Int), Int> = Map(),
  visits: List<Visit> = [],
  turned_away: Set<(Int, Int)> = Set(),  // by family and volunteer
}

pub fn Model.today(self) -> Int { (@hour + @zone.hours_ahead).floor_div(24) }

pub fn Model.week(self) -> Int { @today().floor_div(7) }

// This follows the baby as it grows, a week at a time.
pub fn Model.allowance(self, family: Who) -> Int {
  var visits = Int(@taper.first_visits), age = 0
  while @families[family].arrival + 7 * (age + 1) <= 7 * @week() {
    age += 1
    if age % @taper.step == 0 and visits > 1 { visits -= 1 }
    if age == @taper.length { visits = 0 }
  }

  visits + (@extras.get((@week(), family)) else 0)
}

pub fn Model.limit(self, family: Who) -> Int {
  Family { arrival, is_in, is_paused, most, .. } = @families[family]
  if not is_in or is_paused or arrival > @today() { return 0 }
  if most == 0 { @allowance(family) } else { min(most, @allowance(family)) }
}

fn Model.live_visits(self) -> List<Visit> {
  @visits.filter(it => it.week() == @week() and not it.is_canceled)
}

pub fn Model.taken(self, family: Who) -> Int { @live_visits().count(it => it.family == family) }

fn Model.taken_by(self, volunteer: Who) -> Int {
  @live_visits().count(it => it.volunteer == volunteer)
}

pub fn Model.is_usual(self, week: Int, volunteer: Who) -> Bool {
  @usual[volunteer] is not none and not @offers.has((week, volunteer))
}

pub fn Model.offer(self, week: Int, volunteer: Who) -> Int? {
  if @is_usual(week, volunteer) { @usual[volunteer] } else { @offers.get((week, volunteer)) }
}

pub fn Model.spare(self, volunteer: Who) -> Int {
  if not @is_volunteer_in[volunteer] { return 0 }
  (@offer(@week(), volunteer) else 0) - @taken_by(volunteer)
}

pub const everyone: List<Who> = [0, 1, 2]

// They signed up in the order of their positions.
pub fn Model.line(self) -> List<Who> {
  everyone.sorted_by(it => (-@families[it].arrival, @shares.get((@week() - 1, it)) else 0, it))
}

pub fn Model.is_in_plan(self, family: Who) -> Bool { @families[family].is_in or @taken(family) > 0 }

pub fn Model.is_own_family(self, volunteer: Who, family: Who) -> Bool {
  @are_parents and volunteer == family
}

pub fn Model.may_visit(self, volunteer: Who, family: Who) -> Bool {
  not @is_own_family(volunteer, family) and not @turned_away.has((family, volunteer))
}

pub fn Model.may_turn_away(self, family: Who, volunteer: Who) -> Bool {
  @visits.any(it => it.family == family and it.volunteer == volunteer)
    and not @turned_away.has((family, volunteer))
}

// Each has the day of their latest visit to this family in an earlier week.
pub fn Model.earlier_volunteers(self, family: Who) -> List<(Who, Int)> {
  earlier = @visits.filter(it => it.family == family and it.week() < @week())
  everyone.filter(who => @may_turn_away(family, who)).filter_map(who => {
    earlier.filter(it => it.volunteer == who).map(it => it.day).max().map(day => (who, day))
  })
}

// Whether there's a volunteer for every one of these visits. It tries each way of handing them out.
fn Model.can_be_made(self, visits_to: [Who], spare: [Int]) -> Bool {
  family = visits_to.first() else return true
  if visits_to.size > spare.sum() { return false }
  everyone.any(volunteer => {
    left = everyone.map(it => if it == volunteer { spare[it] - 1 } else { spare[it] })
    spare[volunteer] > 0
      and not @is_own_family(volunteer, family)
      and @can_be_made(visits_to[1..], left)
  })
}

pub fn Model.proposal(self) -> List<Int> { @in_rounds(everyone.map(it => @limit(it))) }

fn Model.in_rounds(self, most: [Int]) -> List<Int> {
  spare = everyone.map(it => @spare(it))
  var shares = everyone.map(it => @taken(it)), given = List<Who>()
  for round in 1..=10 {
    for family in @line() {
      if shares[family] < round <= most[family] and @can_be_made(given + [family], spare) {
        shares[family] += 1
        given.push(family)
      }
    }

    if everyone.any(it => most[it] > 0 and shares[it] == 0) { break }
  }

  shares
}

// How many of a family's confirmed visits are waiting for a volunteer.
pub fn Model.unfilled(self, family: Who) -> Int {
  max(0, min(@shares.get((@week(), family)) else 0, @limit(family)) - @taken(family))
}

// How many of those are open, which is all of them unless they outnumber the visits on offer.
pub fn Model.open(self, family: Who) -> Int {
  if everyone.sum(it => @unfilled(it)) <= everyone.sum(it => @spare(it)) {
    return @unfilled(family)
  }

  @in_rounds(everyone.map(it => @taken(it) + @unfilled(it)))[family] - @taken(family)
}

pub fn Model.next_chore(self, family: Who) -> Chore {
  meals = @live_visits().count(it => it.family == family and it.chore is :meal)
  if 2 * meals <= @taken(family) { :meal } else { :laundry }
}

// The last volunteer always plans for Sunday.
pub fn Model.day_chosen_by(self, volunteer: Who) -> Int {
  if volunteer == 2 { 7 * @week() + 6 } else { @today() }
}

pub fn Model.is_anyone_waiting(self) -> Bool {
  everyone.any(it => @limit(it) > 0 and @taken(it) == 0)
}

pub fn Model.may_read_notes(self, volunteer: Who, family: Who) -> Bool {
  @is_own_family(volunteer, family)
    or @live_visits()
      .any(it => it.volunteer == volunteer and it.family == family and it.is_planned())
}

fn Model.is_anyone_over(self) -> Bool { everyone.any(it => @taken(it) > @allowance(it)) }

// Returns the group after this step, or none if the step has to be refused.
pub fn Model.after(self, step: Step) -> Model? {
  var next = copy self
  week = @week()
  match step {
    :offer(who, visits) => {
      if not @is_volunteer_in[who] or visits < @taken_by(who) { return none }
      next.offers[(week, who)] = visits
    }
    :offer_for_next_week(who, visits) => {
      if not @is_volunteer_in[who] { return none }
      next.offers[(week + 1, who)] = visits
    }
    :set_usual(who, visits) => {
      next.usual[who] = visits.map(it => Int(it))
      if not @is_volunteer_in[who] or next.spare(who) < 0 { return none }
    }
    :confirm => for family, visits in @proposal() {
      next.shares[(week, family)] = visits
      if @is_in_plan(family) { next.families[family].seen = @families[family].arrival }
    }
    :take_chore(volunteer, family) => {
      if not @may_visit(volunteer, family) { return none }
      if @spare(volunteer) == 0 or @open(family) == 0 { return none }
      if @taken(family) > 0 and @is_anyone_waiting() { return none }
      next.visits.push(Visit {
        day: @day_chosen_by(volunteer),
        family,
        volunteer,
        chore: @next_chore(family),
      })
    }
    :change_visit(latest_but, change) => if latest_but < @visits.size {
      at = @visits.size - 1 - latest_but
      if change is :turn_away {
        _ = next.turned_away.add((@visits[at].family, @visits[at].volunteer))
      } else {
        next.visits[at] = try @changed(@visits[at], change)
      }
    }
    :take_back(family, volunteer) => {
      if not @turned_away.has((family, volunteer)) { return none }
      _ = next.turned_away.swap_remove((family, volunteer))
    }
    :pause(who, is_paused) => next.families[who].is_paused = is_paused
    :ask_for(who, most) => next.families[who].most = most
    :move_arrival(who, arrival) => {
      next.families[who].arrival = arrival.day
      if arrival.day != @families[who].arrival and arrival.day > @today() {
        for edit visit in next.visits {
          if visit.family == who and visit.week() == week and visit.is_planned() {
            visit.is_canceled = true
          }
        }
      }
    }
    :add_extra(who, visits) => next.extras[(week, who)] = visits
    :set_taper(first, weeks, length) => {
      next.next_taper = taper_of(first, weeks, length)
      next.taper = next.next_taper
      if next.is_anyone_over() { next.taper = @taper }
    }
    :set_zone(zone) => {
      next.zone = zone
      if next.week() < week and @visits.any(it => it.week() >= week - 1) { return none }
    }
    :let_in(who, is_in) => {
      next.families[who].is_in = is_in
      if is_in { next.families[who].seen = @families[who].arrival }
    }
    :let_volunteer_in(who, is_in) => next.is_volunteer_in[who] = is_in
    :pass_time(span) => next.hour += @hours_in(span)
    :say_hard(who, true) => _ = next.hard_weeks.add((week, who))
    :say_hard(who, false) => _ = next.hard_weeks.swap_remove((week, who))
    :switch_mail(_, _, _) => {}  // This only matters to mail_model.tests.
  }

  if next.week() != week { next.taper = next.next_taper }
  for at, visit in copy next.visits {
    are_both_in = next.families[visit.family].is_in and next.is_volunteer_in[visit.volunteer]
    may_go_ahead = are_both_in and next.may_visit(visit.volunteer, visit.family)
    if visit.week() == week and visit.is_planned() and not may_go_ahead {
      next.visits[at].is_canceled = true
    }
  }

  if next.is_anyone_over() { none } else { next }
}

fn Model.changed(self, visit: Visit, change: VisitChange) -> Visit? {
  is_by_volunteer = change is not (:cancel_at_home | :cancel_at_office)
  if visit.is_canceled or (is_by_volunteer and not @is_volunteer_in[visit.volunteer]) {
    return none
  }

  is_this_week = visit.week() == @week()
  may_undo = visit.is_done and is_this_week and @families[visit.family].is_in
  match change {
    :finish if visit.is_planned() and visit.day <= @today() => Visit { ..visit, is_done: true }
    :undo if may_undo and @may_visit(visit.volunteer, visit.family) => Visit {
      ..visit,
      is_done: false,
    }
    :move_to_today if visit.is_planned() and is_this_week => Visit { ..visit, day: @today() }
    :cancel_at_office if visit.is_planned() or is_this_week => Visit { ..visit, is_canceled: true }
    :hand_back | :cancel_at_home if visit.is_planned() => Visit { ..visit, is_canceled: true }
    else => none
  }
}

// This stops short of the 30 days after which everyone would have to sign in again.
pub fn Model.hours_in(self, span: Wait) -> Int {
  hours = match span {
    :two_hours => 2
    :days(days) => 24 * days
    :until_monday => 168 - (@hour - 9) % 168
  }

  if @hour + hours < 29 * 24 { hours } else { 0 }
}
