// Phrases that several screens use.
import locale
import time
import ../../src/state { Standing }

pub fn baby_age(arrival: time.Date, today: time.Date) -> Text {
  days = time.days_between(arrival, today)
  if days < 0 { return "Due {locale.date(arrival, :month_and_day)}" }
  if days == 0 { return "Arrived today" }
  if days < 14 { "{days.with_noun("day", "days")} old" } else { "{days / 7} weeks old" }
}

pub fn week_dates(monday: time.Date) -> Text {
  sunday = monday.plus_days(6) else monday
  "{locale.date(monday, :month_and_day)} – {locale.date(sunday, :month_and_day)}"
}

pub fn joined(parts: [Text]) -> Text { parts.filter(part => not part.is_blank()).join(" · ") }

pub fn day(date: time.Date, today: time.Date) -> Text {
  if date == today { return "Today" }
  if date.monday() == today.monday() {
    locale.date(date, :weekday)
  } else {
    locale.date(date, :month_and_day)
  }
}

pub fn visits(count: Int) -> Text { count.with_noun("visit", "visits") }

pub fn offer(count: Int, is_usual: Bool) -> Text {
  if is_usual { "{count}, usual" } else { "{count}" }
}

pub table standing(of: Standing) -> Str {
  :waiting => "Waiting"
  :active  => "In the group"
  :removed => "Removed"
}
