// The words of each mail. This is given only a letter, so it can't let out anything else.
import time
import ./letters { Audience, Letter, News, VisitNews }

pub fn subject(letter: Letter) -> Text {
  if letter.morning_of is some(date) { return "Your day: {day(date)}" }
  news = letter.news[0]
  match news.visit()?.event {
    some(:taken) => "A volunteer is coming"
    some(:moved(_)) => "A visit has moved"
    some(:canceled) => "A visit has been canceled"
    else => if news is :hard_week { "A family is having a hard week" } else { "Chores are open" }
  }
}

// Each of the reader's roles has a paragraph, which ends with a link to its page.
pub fn body(letter: Letter, site_url: Href) -> Text {
  var text = ""
  for audience in Audience.all {
    lines = letter.news.filter(it => it.audience() == audience).map(line)
    if not lines.is_empty() {
      text.add("{lines.join("\n")}\n{page(site_url, audience)}\n\n")
    }
  }

  switches: Href = "{site_url}/account"
  "{text}To choose which mail you get, open {switches}\n"
}

fn page(site_url: Href, audience: Audience) -> Href {
  match audience {
    :family => "{site_url}/family"
    :volunteer => "{site_url}/volunteer"
    :coordinator => "{site_url}/plan"
  }
}

fn line(news: News) -> Text {
  match news {
    :visit_to_us(told) => "{heading(told)}: {told.chore.label}, with {name(told.other_name)}."
    :visit_to_make(told) => "{heading(told)}: {told.chore.label}, for {name(told.other_name)}."
    :chores_to_take(count) => "{count.with_noun("chore is", "chores are")} open to you."
    :hard_week => "A family has said that its week is hard."
    :no_offer => "You haven't said how many visits you can make next week. Zero is an answer too."
    :usual_offer(visits) => "You're down for {visits.with_noun("visit", "visits")} next week, your usual number. If you'll be away, change it for that week."
    :plan_to_confirm => "There's a plan to confirm."
    :date_to_confirm => "There's a changed arrival date to confirm."
    :no_volunteer(family_name) => "{name(family_name)} has no volunteer this week."
    :sign_ups(count) => "{count.with_noun("sign-up is", "sign-ups are")} waiting to be welcomed."
  }
}

fn heading(told: VisitNews) -> Text {
  match told.event {
    :taken => "Planned for {day(told.day)}"
    :moved(from) => "Moved from {day(from)} to {day(told.day)}"
    :canceled => "Canceled for {day(told.day)}"
    :today => "Today"
    :not_done => "Not marked done since {day(told.day)}"
  }
}

const weekdays: [Str; 7] = [
  "Monday", "Tuesday", "Wednesday", "Thursday", "Friday", "Saturday", "Sunday",
]

fn day(date: time.Date) -> Text {
  "{weekdays[date.weekday() - 1]}, {time.month_names[date.month - 1]} {date.day}"
}

// A name can have any character, and mustn't add lines of its own to someone's mail.
fn name(typed: Str) -> Text {
  var shown = ""
  for char in typed.chars {
    shown.push_char(if char.is_space() or char.is_unsafe_to_print() { ' ' } else { char })
  }

  shown
}

expect day(time.Date { year: 2028, month: 12, day: 31 }) == "Sunday, December 31"
expect name("Zoë\r\nCanceled\u{0}\u{2028}!") == "Zoë  Canceled  !"
