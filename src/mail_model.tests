// Who should be mailed what after each of the model's steps, written from NOTES.md. Like the model,
// it calls none of the server's code. Each mail is its reader's name and then its sentences.
import ./model { Model, Step, Visit, Who, everyone }

pub const names: List<Text> = ["ann", "bo", "cy"]
pub const volunteer_names: List<Text> = ["vic", "wes", "xan"]

// `switched_off` is by name and whether it's the morning mail. The first morning is over.
pub data Post {
  switched_off: Set<(Text, Bool)> = Set(),
  hard_weeks: Set<(Int, Int)> = Set(),
  mornings: Set<Int> = Set.of([0]),
  sent: List<(Text, Text)> = [],
}

pub fn helper(group: Model, who: Who) -> Text {
  if group.are_parents { names[who] } else { volunteer_names[who] }
}

// Returns the mail for a step that took the group from `was` to `group`, by reader.
pub fn Post.mail_for(edit self, step: Step, was: Model, group: Model) -> List<Text> {
  @sent = []
  match step {
    :switch_mail(who, is_morning, is_on) => for name in [names[who], helper(group, who)] {
      if is_on {
        _ = @switched_off.swap_remove((name, is_morning))
      } else {
        _ = @switched_off.add((name, is_morning))
      }
    }
    :say_hard(who, true) => if group.families[who].is_in and @hard_weeks.add((group.week(), who)) {
      @send("admin", false, ["A family has said that its week is hard."])
    }
    :confirm => for who in everyone {
      if count(was, who) == 0 { @send(helper(group, who), false, count_line(group, who)) }
    }
    :set_zone(_) => @look_at_clock(group)
    :pass_time(_) => for hour in was.hour..=group.hour {
      var then = Model { ..was, hour }
      if then.week() != was.week() { then.taper = then.next_taper }
      @look_at_clock(then)
    }
    else => {}
  }

  for at, visit in group.visits {
    if visit.week() == group.week() { @tell_of(visit, was.visits.get(at), step, group) }
  }

  @sent.sorted_by(((name, _)) => name).map(((name, text)) => "{name}: {text}")
}

fn Post.send(edit self, name: Str, is_morning: Bool, lines: [Text]) {
  if lines.is_empty() or @switched_off.has((name, is_morning)) { return }
  @sent.push((name, lines.join(" ")))
}

fn Post.tell_of(edit self, visit: Visit, was: Visit?, step: Step, group: Model) {
  if was is not some(earlier) {
    return @send(names[visit.family], false, [
      at_home("Planned for {day(visit.day)}", visit, group),
    ])
  }

  if earlier.day != visit.day {
    heading: Text = "Moved from {day(earlier.day)} to {day(visit.day)}"
    @send(names[visit.family], false, [at_home(heading, visit, group)])
  }

  if earlier.is_canceled or not visit.is_canceled { return }
  canceled: Text = "Canceled for {day(visit.day)}"
  if step is not (:change_visit(_, :cancel_at_home | :turn_away) | :move_arrival(_, _)) {
    @send(names[visit.family], false, [at_home(canceled, visit, group)])
  }

  if step is not :change_visit(_, :hand_back) {
    @send(helper(group, visit.volunteer), false, [away(canceled, visit)])
  }
}

fn at_home(heading: Str, visit: Visit, group: Model) -> Text {
  "{heading}: {visit.chore.label}, with {helper(group, visit.volunteer)}."
}

fn away(heading: Str, visit: Visit) -> Text {
  "{heading}: {visit.chore.label}, for {names[visit.family]}."
}

fn day(number: Int) -> Text {
  weekday = ["Mon", "Tues", "Wednes", "Thurs", "Fri", "Satur", "Sun"][number.floor_mod(7)]
  if number < 0 { return "{weekday}day, February {29 + number}" }
  if number < 31 { "{weekday}day, March {number + 1}" } else { "{weekday}day, April {number - 30}" }
}

// This tries to take each family's chores.
fn count(group: Model, who: Who) -> Int {
  everyone.filter(it => group.after(:take_chore(who, it)) is not none).sum(it => group.open(it))
}

fn count_line(group: Model, who: Who) -> List<Text> {
  match count(group, who) {
    0 => []
    1 => ["1 chore is open to you."]
    chores => ["{chores} chores are open to you."]
  }
}

fn Post.look_at_clock(edit self, group: Model) {
  if (group.hour + group.zone.hours_ahead).floor_mod(24) < 8 { return }
  if not @mornings.add(group.today()) { return }
  @send("admin", true, for_office(group))
  for who in everyone {
    (home, out) = (for_family(group, who), for_volunteer(group, who))
    if group.are_parents {
      @send(names[who], true, home + out)
    } else {
      @send(names[who], true, home)
      @send(volunteer_names[who], true, out)
    }
  }
}

fn planned_on(group: Model, number: Int) -> List<Visit> {
  group.visits.filter(it => it.is_planned() and it.day == number)
}

fn for_family(group: Model, who: Who) -> List<Text> {
  if not group.families[who].is_in { return [] }
  planned_on(group, group.today())
    .filter(it => it.family == who)
    .map(it => at_home("Today", it, group))
}

fn for_volunteer(group: Model, who: Who) -> List<Text> {
  if not group.is_volunteer_in[who] { return [] }
  var lines = List<Text>()
  for visit in planned_on(group, group.today()) + planned_on(group, group.today() - 1) {
    if visit.volunteer != who { continue }
    is_today = visit.day == group.today()
    lines.push(
      away(if is_today { "Today" } else { "Not marked done since {day(visit.day)}" }, visit)
    )
  }

  lines.append(count_line(group, who))
  if group.today().floor_mod(7) == 5 and not group.offers.has((group.week() + 1, who)) {
    match group.usual[who] {
      none => lines.push(
        "You haven't said how many visits you can make next week. Zero is an answer too."
      )
      some(0) => {}
      some(usual) => {
        visits: Text = if usual == 1 { "1 visit" } else { "{usual} visits" }
        lines.push(
          "You're down for {visits} next week, your usual number. If you'll be away, change it for that week."
        )
      }
    }
  }

  lines
}

fn for_office(group: Model) -> List<Text> {
  var lines = List<Text>()
  if group.proposal() != everyone.map(it => group.taken(it) + group.unfilled(it)) {
    lines.push("There's a plan to confirm.")
  }

  if everyone.any(
    it => group.is_in_plan(it) and group.families[it].seen != group.families[it].arrival
  ) {
    lines.push("There's a changed arrival date to confirm.")
  }

  waiting = group.line().filter(it => group.limit(it) > 0 and group.taken(it) == 0)
  lines + waiting.map(it => "{names[it]} has no volunteer this week.")
}
