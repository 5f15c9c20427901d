// How the coordinators learn that a family has changed its arrival date.
import calls { Seen }
import test_tabs { css }
import server/scenarios { wait }
import ./families
import ./helpers {
  change_date, day_old, decide_on_family, details_of, hungry_family, joined, offering_volunteer,
  proposed_visits, signed_in, ten_weeks_old, texts_at,
}
import ./main { play }
import ./plan

with scenarios, test_tabs

const badges = "#rounds .name .badge"

test "a family that moves up the line is marked, until a coordinator confirms that plan" {
  play(() => {
    admin = signed_in("admin")
    (_, bo) = (hungry_family(admin, "ann", day_old), hungry_family(admin, "bo", ten_weeks_old))
    _ = offering_volunteer(admin, "wes", 1)
    change_date(bo, "2027-03-01")
    expect proposed_visits(admin) == "bo 1, ann 0"
    expect texts_at(admin, "/plan", badges) == ["Changed from Dec 21, 2026"]

    change_date(bo, "2027-02-27")
    expect proposed_visits(admin) == "ann 1, bo 0"
    tab = admin.open_tab("/plan")
    expect tab.texts(css(badges)) == ["Changed from Dec 21, 2026"]
    expect tab.texts(css(".date-change"))
      == ["bo changed the arrival date from Dec 21, 2026 to Feb 27, 2027."]
    tab.click("Confirm the visits")
    expect tab.count(css("{badges}, .date-change")) == 0

    // The visits stay as they were, and there's still something to confirm.
    change_date(bo, "2027-02-26")
    tab.reload()
    expect tab.texts(css(badges)) == ["Changed from Feb 27, 2027"]
    tab.click("Confirm the dates")
    expect tab.count(css(badges)) == 0 and tab.is_visible("You've confirmed 1 visit.")
  })
}

test "the mark stays across weeks, even on a family that has tapered off, until the date goes back" {
  play(() => {
    admin = signed_in("admin")
    bo = hungry_family(admin, "bo", ten_weeks_old)
    change_date(bo, "2026-12-20")
    wait(24h * 21)
    expect texts_at(admin, "/plan", badges) == ["Changed from Dec 21, 2026"]
    change_date(bo, "2026-12-21")
    expect texts_at(admin, "/plan", badges).is_empty()
  })
}

test "a plan isn't confirmed if a date has changed since it was shown" {
  play(() => {
    admin = signed_in("admin")
    (bo, _) = (hungry_family(admin, "bo", ten_weeks_old), offering_volunteer(admin, "wes", 1))
    for arrival in ["2027-02-27", "2027-03-01"] {
      seen = Seen.of(admin.send(Server.plan.this_week()).proposal)
      change_date(bo, arrival)
      expect admin.send(Server.plan.confirm(seen)) fails e and e.message.contains("has changed")
    }

    expect texts_at(admin, "/plan", badges) == ["Changed from Dec 21, 2026"]
  })
}

test "the mark goes by the date that a family had when it was welcomed" {
  play(() => {
    (admin, bo) = (signed_in("admin"), joined("bo"))
    bo.send(Server.families.sign_up(details_of("bo", "2027-03-05")))
    change_date(bo, "2027-02-20")
    decide_on_family(admin, "bo", true)
    expect texts_at(admin, "/plan", badges).is_empty()
    change_date(bo, "2027-03-01")
    expect texts_at(admin, "/plan", badges) == ["Changed from Feb 20, 2027"]
  })
}
