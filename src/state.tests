// The proofs take the day from `State.today`, so only these tests and the generated weeks check it.

fn week_in(zone: Str, utc: Str) -> Text {
  now = time.parse(utc) else panic("that isn't a time")
  "{State { policy: Policy { zone } }.today(now).monday()}"
}

// New York's clocks go forward on Sunday, March 14, 2027, and back on Sunday, November 7.
test week_in {
  "UTC", "2027-03-07T23:59:59Z"              => "2027-03-01"
  "UTC", "2027-03-08T00:00:00Z"              => "2027-03-08"
  "America/New_York", "2027-03-08T04:59:59Z" => "2027-03-01"
  "America/New_York", "2027-03-08T05:00:00Z" => "2027-03-08"
  "America/New_York", "2027-03-15T03:59:59Z" => "2027-03-08"
  "America/New_York", "2027-03-15T04:00:00Z" => "2027-03-15"
  "America/New_York", "2027-11-08T04:59:59Z" => "2027-11-01"
  "America/New_York", "2027-11-08T05:00:00Z" => "2027-11-08"
  "Asia/Kathmandu", "2028-01-02T18:14:59Z"   => "2027-12-27"
  "Asia/Kathmandu", "2028-01-02T18:15:00Z"   => "2028-01-03"
}
