fn curve(taper: Taper, weeks: Size) -> List<Int> {
  List.filled_by(weeks, age => taper.visits_at(age))
}

expect curve(Taper {}, 14) == [4, 4, 3, 3, 2, 2, 1, 1, 1, 1, 1, 1, 0, 0]
expect curve(Taper { first_visits: 7, step: 1, length: 3 }, 4) == [7, 6, 5, 0]

fn age_on_march_first(month: Int, day: Int) -> Int? {
  weeks_old(try time.Date.of(2027, month, day), try time.Date.of(2027, 3, 1))
}

expect age_on_march_first(2, 22) == 1 and age_on_march_first(2, 23) == 0
expect age_on_march_first(2, 15) == 2 and age_on_march_first(2, 16) == 1
expect age_on_march_first(3, 4) == 0 and age_on_march_first(11, 30) == 0
