// Plays generated weeks against the server and against model.tests. After each step they have to
// agree on whether it was accepted, and on what everyone is shown and mailed.
import calls { Edit, Seen }
import random
import time
import server/scenarios { TestClient, wait }
import ./allowance
import ./board
import ./families
import ./family_week
import ./group
import ./hard_weeks
import ./helpers {
  Inboxes, asking_family, confirm_week, date, decide_on_family, decide_on_volunteer, listed_family,
  offer_as_parent, offering_volunteer, signed_in, writing,
}
import ./mail_model { Post, helper, names, volunteer_names }
import ./mail_switches
import ./main { play }
import ./model { Arrival, VisitChange, Model, Step, Who, Zone, everyone, taper_of }
import ./notes
import ./overview
import ./plan { Plan }
import ./state { FamilyDetails, Progress }
import ./turning_away
import ./visits { SeenVisit }
import ./volunteers

with scenarios

fn date_of(day: Int) -> time.Date { date("2027-03-01").plus_days(day) else panic("no such day") }

// `visit_ids` has the server's id for each of the model's visits.
data Town {
  admin: TestClient,
  families: List<TestClient>,
  family_ids: List<Text>,
  volunteers: List<TestClient>,
  volunteer_ids: List<Text>,
  model: Model,
  visit_ids: List<Text> = [],
  post: Post = Post {},
  inboxes: Inboxes,
}

fn Town.new(are_parents: Bool) -> Town {
  admin = signed_in("admin")
  arrivals = [Arrival.on_wednesday, :two_weeks, :eleven_weeks]
  families = everyone.map(it => asking_family(admin, names[it], "{date_of(arrivals[it].day)}"))
  for who in everyone { _ = families[who].send(writing(names[who])) }
  volunteers = everyone.map(who => {
    if not are_parents { return offering_volunteer(admin, volunteer_names[who], 2) }
    offer_as_parent(admin, families[who], names[who], 2)
    copy families[who]
  })

  roster = admin.send(Server.group.roster()).volunteers
  Town {
    families,
    family_ids: names.map(name => listed_family(admin, name).id),
    volunteers,
    volunteer_ids: (if are_parents { names } else { volunteer_names }).filter_map(
      name => roster.first_where(it => it.name == name)?.id
    ),
    admin,
    inboxes: Inboxes(),
    model: Model {
      families: arrivals.map(it => model.Family { arrival: it.day, seen: it.day }),
      are_parents,
      offers: Map.of(everyone, who => ((0, Int(who)), 2)),
    },
  }
}

fn Town.take_step(edit self, step: Step) {
  var is_accepted = true
  @act(step) catch refusal {
    expect refusal.kind is :invalid | :forbidden
      or (refusal.kind is :not_found and step is :change_visit(_, _) | :take_back(_, _))
    is_accepted = false
  }

  expected = @model.after(step)
  expect is_accepted == (expected is not none)
  var mail = List<Text>()
  if expected is some(next) {
    mail = @post.mail_for(step, @model, next)
    @model = next
  }

  expect @inboxes.news() == mail

  plan = @admin.send(Server.plan.this_week())
  check_rules(plan)
  @compare_plan(plan)
  @compare_offers()
  for who in everyone {
    @compare_family(who)
    @compare_turning_away(who)
    @compare_volunteer(who)
  }
}

fn Town.act(edit self, step: Step) {
  monday = date_of(7 * @model.week())
  match step {
    :offer(who, visits) => @volunteers[who].send(Server.volunteers.offer(monday, visits))
    :offer_for_next_week(who, visits) =>
      @volunteers[who].send(Server.volunteers.offer(date_of(7 * @model.week() + 7), visits))
    :set_usual(who, visits) =>
      @volunteers[who].send(Server.volunteers.set_usual(visits.map(it => state.OfferedVisits(it))))
    :confirm => confirm_week(@admin)
    :take_chore(who, family) => @take_chore(who, family)
    :change_visit(latest_but, change) => if latest_but < @visit_ids.size {
      @change_visit(@visit_ids.size - 1 - latest_but, change)
    }
    :take_back(family, who) =>
      @families[family].send(Server.turning_away.take_back(@volunteer_ids[who]))
    :pause(who, is_paused) => @families[who].send(Server.families.set_paused(is_paused))
    :ask_for(who, most) =>
      @families[who].send(Server.families.set_most_visits(state.VisitCount.of(most)))
    :move_arrival(who, arrival) => {
      saved = @families[who].send(Server.families.mine()).details
      moved = FamilyDetails { ..saved, arrival: date_of(arrival.day) }
      _ = @families[who].send(
        Server.families.change_details(Edit.of(saved, moved), may_cancel: true)
      )
    }
    :add_extra(who, visits) =>
      @admin.send(Server.hard_weeks.set_extra(@family_ids[who], monday, visits))
    :set_taper(first, weeks, length) => {
      change = Edit.of(@model.next_taper, taper_of(first, weeks, length))
      _ = @admin.send(Server.allowance.set_taper(change))
    }
    :set_zone(zone) =>
      _ = @admin.send(Server.allowance.set_zone(Edit.of(@model.zone.label, zone.label)))
    :let_in(who, is_in) => decide_on_family(@admin, names[who], is_in)
    :let_volunteer_in(who, is_in) => decide_on_volunteer(
      @admin,
      if @model.are_parents { names[who] } else { volunteer_names[who] },
      is_in,
    )
    :pass_time(span) => wait(1h * @model.hours_in(span))
    :say_hard(who, is_hard) => @families[who].send(Server.hard_weeks.say(monday, is_hard))
    :switch_mail(who, is_morning, is_on) => {
      switching = Server.mail_switches.set(if is_morning { :morning } else { :changes }, is_on)
      @families[who].send(switching)
      @volunteers[who].send(switching)
    }
  }
}

fn Town.take_chore(edit self, who: Who, family: Who) {
  (chore, day) = (@model.next_chore(family), date_of(@model.day_chosen_by(who)))
  @volunteers[who].send(Server.board.take_chore(@family_ids[family], chore, day))
  ids = @volunteers[who].send(Server.visits.to_make()).map(it => it.visit.id)
  @visit_ids.push(ids.first_where(id => not @visit_ids.has(id)) else panic("it isn't listed"))
}

fn Town.change_visit(self, at: Int, change: VisitChange) {
  visit = @model.visits[at]
  progress: Progress = if visit.is_canceled {
    :canceled
  } else if visit.is_done {
    :done
  } else {
    :planned
  }

  seen =
    Seen.of(SeenVisit { id: @visit_ids[at], chore: visit.chore, day: date_of(visit.day), progress })
  match change {
    :finish => @volunteers[visit.volunteer].send(Server.visits.mark_done(seen))
    :undo => @volunteers[visit.volunteer].send(Server.visits.undo_done(seen))
    :move_to_today =>
      @volunteers[visit.volunteer].send(Server.visits.move(seen, date_of(@model.today())))
    :hand_back => @volunteers[visit.volunteer].send(Server.visits.cancel(seen))
    :cancel_at_home => @families[visit.family].send(Server.visits.cancel(seen))
    :cancel_at_office => @admin.send(Server.visits.cancel(seen))
    :turn_away => @families[visit.family].send(Server.turning_away.turn_away(@visit_ids[at]))
  }
}

fn Town.compare_plan(self, plan: Plan) {
  (line, proposed) = (@model.line(), @model.proposal())
  expect plan.today == date_of(@model.today())
    and plan.spare == everyone.sum(it => @model.spare(it))
  expect plan.proposal.shares.map(it => (it.family_id, it.visits))
    == line.filter(it => proposed[it] > 0).map(it => (@family_ids[it], proposed[it]))

  listed = line.filter(it => @model.is_in_plan(it))
  expect plan.families.map(it => it.name) == listed.map(it => names[it])
  for i, who in listed {
    (shown, taken) = (plan.families[i], @model.taken(who))
    expect (shown.allowance, shown.limit) == (@model.allowance(who), @model.limit(who))
    expect (shown.status is :asking) == (@model.limit(who) > 0)
    expect (shown.proposed, shown.confirmed, shown.taken)
      == (proposed[who], taken + @model.unfilled(who), taken)
    model.Family { arrival, seen, .. } = @model.families[who]
    expect shown.changed_from == (if arrival == seen { none } else { some(date_of(seen)) })
    expect [shown.is_hard_week, shown.was_hard_last_week]
      == [0, 1].map(weeks_ago => @model.hard_weeks.has((@model.week() - weeks_ago, who)))
    expect shown.closed == @model.unfilled(who) - @model.open(who)
  }
}

// What each volunteer's page and the coordinators' table say of this week and next.
fn Town.compare_offers(self) {
  lines = @admin.send(Server.overview.volunteers())
  for who in everyone {
    listed = lines.first_where(it => it.id == @volunteer_ids[who])
    expect (listed is not none) == @model.is_volunteer_in[who]
    line = listed else continue
    expected = [@model.week(), @model.week() + 1].map(
      week => (@model.offer(week, who), @model.is_usual(week, who))
    )
    expect expected
      == [(line.this_week, line.is_this_week_usual), (line.next_week, line.is_next_week_usual)]
    expect line.taken <= (line.this_week else 0)

    own = @volunteers[who].send(Server.volunteers.offers())
    expect expected == [own.this_week, own.next_week].map(
      it => (it.visits.map(visits => Int(visits)), it.is_usual)
    )
    expect own.usual.map(visits => Int(visits)) == @model.usual[who]
  }
}

fn Town.compare_family(self, who: Who) {
  ours = @families[who].send(Server.family_week.ours())
  expect ours.is_hard == @model.hard_weeks.has((@model.week(), who))
  expect (ours.allowance, ours.limit) == (@model.allowance(who), @model.limit(who))
  expect (ours.visits, ours.open_chores.size)
    == (@model.taken(who) + @model.open(who), @model.open(who))
}

// Each "Turn away" on a family's page goes by a visit. Between them they have to reach everyone who
// has ever taken one of its chores, and nobody else.
fn Town.compare_turning_away(self, who: Who) {
  current = @families[who].send(Server.visits.to_us()).filter(it => it.may_turn_away)
  earlier = @families[who].send(Server.families.mine()).earlier_volunteers
  reached =
    (current.map(it => it.visit.id) + earlier.map(it => it.visit_id)).map(id => @visit_with(id))
  expect reached.all(it => it.family == who)
  expect everyone.filter(it => reached.any(visit => visit.volunteer == it))
    == everyone.filter(it => @model.may_turn_away(who, it))

  expect earlier.map(it => (it.name, it.day)).sorted() == @model.earlier_volunteers(who)
    .map(((volunteer, day)) => (helper(@model, volunteer), date_of(day)))
}

fn Town.visit_with(self, id: Text) -> model.Visit {
  @model.visits[@visit_ids.find(id) else panic("nobody took that visit")]
}

// The page offers a chore by the board, so that has to say just what the server would accept.
fn Town.compare_volunteer(self, who: Who) {
  (board, is_in) = (@volunteers[who].send(Server.board.open_chores()), @model.is_volunteer_in[who])
  open = @model.line().filter(it => is_in and @model.open(it) > 0 and @model.may_visit(who, it))
  expect board.spare == @model.spare(who)
    and board.is_anyone_waiting == (is_in and @model.is_anyone_waiting())
  expect board.families.map(it => (it.name, it.chores[0].chore, it.has_volunteer))
    == open.map(it => (names[it], @model.next_chore(it), @model.taken(it) > 0))

  for family in everyone {
    notes = @volunteers[who].send(Server.notes.of_family(@family_ids[family]))
    expect if @model.may_read_notes(who, family) {
      notes?.text == names[family]
    } else {
      notes is none
    }
  }
}

fn check_rules(plan: Plan) {
  is_anyone_left_out = plan.families.any(it => it.status is :asking and it.proposed == 0)
  for family in plan.families {
    expect max(family.proposed, family.confirmed) <= family.allowance
    expect family.taken <= min(family.proposed, family.confirmed)
    expect not is_anyone_left_out or family.proposed <= max(1, family.taken)
  }

  expect plan.families.sum(family => family.proposed - family.taken) <= plan.spare
}

test "whatever people do, the server agrees with the model" (steps: List<Step>, are_parents: Bool) {
  set_time_limit(5m)
  play(() => {
    var town = Town(are_parents)

    // The generated steps begin in midweek, so that a few of them can reach a limit.
    opening: [Step] = [:confirm, :take_chore(0, 1), :take_chore(1, 2), :take_chore(0, 1)]
    for step in opening + steps { town.take_step(step) }
  })
}

// Generated lists are mostly too short to get past the first week. These steps lean toward what
// keeps a group busy.
fn likely_step(edit rng: random.Rng) -> Step {
  (who, other, few) = (rng.below(3), rng.below(3), rng.below(4))
  is_mostly = rng.below(4) > 0
  match rng.below(57) {
    0..=4 => :offer(who, max(few, rng.below(4)))
    5 => :offer_for_next_week(who, few)
    6..=9 => :confirm
    10..=21 => :take_chore(who, other)
    22..=25 | 44..=46 => :change_visit(few, VisitChange.all[rng.below(VisitChange.all.size)])
    26 => :pause(who, not is_mostly)
    27 => :ask_for(who, few)
    28..=29 => :move_arrival(who, Arrival.all[rng.below(Arrival.all.size)])
    30..=31 => :add_extra(who, few)
    32..=33 => :set_taper(few, rng.below(4), rng.below(4))
    34..=35 => :set_zone(Zone.all[who])
    36 => :let_in(who, is_mostly)
    37 => :let_volunteer_in(who, is_mostly)
    38 => :pass_time(if is_mostly { :days(few) } else { :two_hours })
    39..=40 => :take_back(other, who)
    41..=43 => :change_visit(few, :finish)
    48 => :say_hard(who, is_mostly)
    49 => :switch_mail(who, few < 2, rng.below(2) == 0)
    50..=51 => :pass_time(:days(1))
    52..=56 => :set_usual(who, if is_mostly { few } else { none })
    else => :pass_time(:until_monday)
  }
}

test "over a busy month, the server agrees with the model" {
  set_time_limit(5m)
  var rng = random.new(each(0..32))
  are_parents = each(false, true)
  play(() => {
    var town = Town(are_parents)
    for _ in 0..120 { town.take_step(likely_step(edit rng)) }
  })
}
