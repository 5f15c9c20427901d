import test_tabs { css }
import server/scenarios { TestClient, wait }
import ./account { joined, signed_in }
import ./families { date }
import ./group { decide_on_volunteer, welcomed_volunteer }
import ./main { play }

with scenarios

pub fn offer_this_week(volunteer: TestClient, visits: Int) {
  week = volunteer.send(Server.volunteers.offers()).this_week.week
  volunteer.send(Server.volunteers.offer(week, visits))
}

pub fn usual_volunteer(coordinator: TestClient, name: Str, visits: OfferedVisits) -> TestClient {
  volunteer = welcomed_volunteer(coordinator, name)
  volunteer.send(Server.volunteers.set_usual(visits))
  volunteer
}

test "a volunteer offers visits for two weeks, and the second comes round" with test_tabs {
  play(() => {
    vic = welcomed_volunteer(signed_in("admin"), "vic")
    tab = vic.open_tab("/volunteer")
    expect tab.texts(css(".offer .muted")) == ["Mar 1 – Mar 7", "Mar 8 – Mar 14"]
    tab.click("2 visits this week")
    tab.click("3 visits next week")
    expect tab.texts(css("[aria-pressed=true]")) == ["2", "3"]

    tab.close()
    wait(24h * 7)
    offers = vic.send(Server.volunteers.offers())
    expect offers.this_week.visits == 3 and offers.next_week.visits is none
  })
}

test "an offer is for a Monday that's this week's or next week's" {
  play(() => {
    vic = welcomed_volunteer(signed_in("admin"), "vic")
    for day in ["2027-02-22", "2027-03-02", "2027-03-15"] {
      expect vic.send(Server.volunteers.offer(date(day), 1)) fails e
        and e.message == "You can only offer visits for this week or next."
    }
  })
}

test "only a volunteer who is in the group can offer visits" {
  play(() => {
    (admin, stranger, waiting) = (signed_in("admin"), joined("mal"), joined("wes"))
    waiting.send(Server.volunteers.sign_up())
    removed = welcomed_volunteer(admin, "rex")
    decide_on_volunteer(admin, "rex", false)
    for person in [stranger, waiting, removed] {
      expect offer_this_week(person, 1) fails e and e.kind is :forbidden
    }
  })
}
