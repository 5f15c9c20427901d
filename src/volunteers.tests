import test_tabs { BrowserTab, css }
import server/scenarios { wait }
import ./helpers {
  confirm_week, date, day_old, decide_on_volunteer, hungry_family, joined, offer_this_week,
  signed_in, taking_chore, usual_volunteer, welcomed_volunteer,
}
import ./main { play }

with scenarios

test "a volunteer offers visits for two weeks, and the second comes round" with test_tabs {
  play(() => {
    vic = welcomed_volunteer(signed_in("admin"), "vic")
    tab = vic.open_tab("/volunteer")
    expect tab.texts(css(".offer .muted")) == ["Mar 1 – Mar 7", "Mar 8 – Mar 14"]
    tab.click("2 visits this week")
    tab.click("3 visits next week")
    expect tab.texts(css("[aria-pressed=true]")) == ["2", "3", "None"]

    tab.close()
    wait(24h * 7)
    offers = vic.send(Server.volunteers.offers())
    expect offers.this_week.visits == 3 and offers.next_week.visits is none
  })
}

// For this week, next week and the usual number: the badge, if it has one, and what's pressed.
fn chosen_in(tab: BrowserTab) -> List<Text> {
  [1, 2, 3].map(
    n => tab.texts(css(".offer:nth-child({n}) :is(.badge, [aria-pressed=true])")).join(" | ")
  )
}

test "a volunteer's page says which weeks go by their usual number" with test_tabs {
  play(() => {
    tab = welcomed_volunteer(signed_in("admin"), "wes").open_tab("/volunteer")
    expect chosen_in(tab) == ["", "", "None"]
    tab.click("Usually 2 visits")
    expect chosen_in(tab) == ["2, usual | 2", "2, usual | 2", "2"]
    tab.click("2 visits this week")
    expect chosen_in(tab) == ["2", "2, usual | 2", "2"]
    tab.click("Usually 0 visits")
    expect chosen_in(tab) == ["2", "0, usual | 0", "0"]
    tab.click("None: no usual number")
    expect chosen_in(tab) == ["2", "", "None"]
    tab.click("0 visits next week")
    tab.click("Usually 7 visits")
    tab.reload()
    expect chosen_in(tab) == ["2", "0", "7"]
  })
}

test "the page says how to choose a usual number below the visits that are taken" with test_tabs {
  play(() => {
    cat = signed_in("admin")
    (_, wes) = (hungry_family(cat, "ann", day_old), usual_volunteer(cat, "wes", 3))
    confirm_week(cat)
    for _ in 0..2 { wes.send(taking_chore(cat, "ann", :meal, "2027-03-01")) }
    tab = wes.open_tab("/volunteer")
    expect tab.texts(css("#usual button:disabled")) == ["None", "0", "1"]
    expect tab.has_text(css("#usual"), "You've taken 2 visits this week, so to go lower")

    tab.click("3 visits this week")
    expect not tab.has_text(css("#usual"), "to go lower")
    tab.click("None: no usual number")
    expect chosen_in(tab) == ["3", "", "None"]
  })
}

test "an offer is for a Monday that's this week's or next week's" {
  play(() => {
    vic = welcomed_volunteer(signed_in("admin"), "vic")
    for day in ["2027-02-22", "2027-03-02", "2027-03-15"] {
      expect vic.send(Server.volunteers.offer(date(day), 1)) fails e
        and e.message == "You can only offer visits for this week or next."
    }
  })
}

test "only a volunteer who is in the group can offer visits" {
  play(() => {
    (admin, stranger, waiting) = (signed_in("admin"), joined("mal"), joined("wes"))
    waiting.send(Server.volunteers.sign_up())
    removed = welcomed_volunteer(admin, "rex")
    decide_on_volunteer(admin, "rex", false)
    for person in [stranger, waiting, removed] {
      expect offer_this_week(person, 1) fails e and e.kind is :forbidden
    }
  })
}
