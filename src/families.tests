// Scenes begin on Monday, March 1, 2027.
import test_tabs { css }
import server/scenarios
import ./account { joined }
import ./main { play }

with scenarios

pub fn date(text: Str) -> time.Date { time.Date.parse(text) else panic("that isn't a date") }

pub fn details_of(name: Str, arrival: Str) -> FamilyDetails {
  FamilyDetails { name, neighborhood: "Hillside", arrival: date(arrival) }
}

test "a newcomer signs up as a family, and is told of a mistyped year" with test_tabs {
  play(() => {
    tab = joined("ann").open_tab("/")
    tab.click("Sign up as a family")
    tab.type("Family name", "The Okafors")
    tab.type("Baby's arrival date", "2028-02-24")
    tab.click("Sign up")
    expect tab.is_visible("That's more than 40 weeks away. Check the year.")

    tab.type("Baby's arrival date", "2027-02-24")
    tab.click("Sign up")
    tab.visit("/")
    expect tab.texts(css("hgroup > *")) == ["The Okafors", "5 days old"]
  })
}

test "an account has one family, whose baby isn't years old" {
  play(() => {
    ann = joined("ann")
    expect ann.send(Server.families.sign_up(details_of("Ann", "2025-02-28"))) fails e
      and e.message.contains("more than two years ago")
    ann.send(Server.families.sign_up(details_of("Ann", "2025-03-01")))
    expect ann.send(Server.families.sign_up(details_of("Ann", "2027-03-01"))) fails e
      and e.message == "You've already signed up as a family."
  })
}
