import messages

with Intl = messages.English {}

fn march(number: Int) -> time.Date {
  time.Date.of(2027, 3, number) else panic("that isn't a date")
}

test "a baby's age is in days for a fortnight, and then in weeks" {
  expect [16, 15, 14, 2, 1].map(arrival => baby_age(march(arrival), march(15)))
    == ["Due Mar 16", "Arrived today", "1 day old", "13 days old", "2 weeks old"]
}

test "a day goes by its name only within this week" {
  expect [7, 8, 9, 14].map(number => day(march(number), march(9)))
    == ["Mar 7", "Monday", "Today", "Sunday"]
}
