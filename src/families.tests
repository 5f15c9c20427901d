import test_tabs { css }
import server/scenarios
import ./helpers { date, details_of, joined }
import ./main { play }

with scenarios

test "a newcomer signs up as a family, and is told of a mistyped year" with test_tabs {
  play(() => {
    tab = joined("ann").open_tab("/")
    tab.click("Sign up as a family")
    tab.type("Family name", "The Okafors")
    tab.type("Baby's arrival date", "2028-02-24")
    tab.click("Sign up")
    expect tab.is_visible("That's more than 40 weeks away. Check the year.")

    tab.type("Baby's arrival date", "2027-02-24")
    tab.click("Sign up")
    tab.visit("/")
    expect tab.texts(css("main > header hgroup > *")) == ["The Okafors", "5 days old"]
  })
}

test "an account has one family, whose baby isn't years old" {
  play(() => {
    ann = joined("ann")
    expect ann.send(Server.families.sign_up(details_of("Ann", "2025-02-28"))) fails e
      and e.message.contains("more than two years ago")
    ann.send(Server.families.sign_up(details_of("Ann", "2025-03-01")))
    expect ann.send(Server.families.sign_up(details_of("Ann", "2027-03-01"))) fails e
      and e.message == "You've already signed up as a family."
  })
}

fn signed_up(name: Str) -> scenarios.TestClient {
  family = joined(name)
  family.send(Server.families.sign_up(details_of(name, "2027-02-24")))
  family
}

test "a family ranks its chores, and says how much help it wants" with test_tabs {
  play(() => {
    ann = signed_up("ann")
    tab = ann.open_tab("/family")
    for chore in ["Bring a meal", "Walk the dog", "Do the laundry"] { tab.click("Add {chore}") }
    tab.drag(css(".chore-name", text: "Do the laundry"), css(".rank", text: "1"))
    tab.click("Remove Walk the dog")
    tab.type("How many visits would you like?", "2")
    tab.click("Pause our visits for now")
    tab.reload()

    expect tab.texts(css(".rank, .chore-name")) == ["1", "Do the laundry", "2", "Bring a meal"]
    saved = ann.send(Server.families.mine())
    expect saved.wishes == Wishes { chores: [:laundry, :meal], most_visits: 2 } and saved.is_paused
    tab.type("How many visits would you like?", "As many as we can have")
    expect ann.send(Server.families.mine()).wishes.most_visits is none
  })
}

test "two parents on two phones don't undo each other" with test_tabs {
  play(() => {
    ann = signed_up("ann")
    (hers, his) = (ann.open_tab("/family"), ann.open_tab("/family", browser: "phone"))
    hers.set_network(:late_request(2s))
    hers.click("Add Bring a meal")
    his.click("Add Walk the dog")
    scenarios.wait(5s)
    expect ann.send(Server.families.mine()).wishes.chores == [:dog, :meal]

    hers.set_network(:ok)
    for tab in [copy hers, copy his] { tab.click("Edit our details") }
    hers.type("Baby's arrival date", "2027-02-25")
    his.type("Baby's arrival date", "2027-02-26")
    for tab in [copy hers, copy his] { tab.click("Save") }
    expect his.has_text(css("form"), "while you were editing")
    expect ann.send(Server.families.mine()).details.arrival == date("2027-02-25")
  })
}
