import test_tabs { css }
import server/scenarios { wait }
import ./account { signed_in }
import ./families { date }
import ./group { listed_family }
import ./main { play }
import ./plan { asking_family, confirm_week, offering_volunteer, proposed_visits }
import ./volunteers { offer_this_week }
import ./board
import ./family_week

with scenarios

const monday = date("2027-03-01")

test "a family says that its week is hard, and is given extra for that week" with test_tabs {
  play(() => {
    admin = signed_in("admin")
    (ann, vic) = (asking_family(admin, "ann", "2026-11-01"), offering_volunteer(admin, "vic", 5))
    ann.open_tab("/family").click("We're having a hard week")

    office = admin.open_tab("/plan")
    expect office.texts(css("#rounds .badge")) == ["Hard week"]
      and proposed_visits(admin) == "ann 0"
    office.type("Extra visits for ann", "2")
    expect proposed_visits(admin) == "ann 2"

    office.close()
    wait(24h * 7)
    offer_this_week(vic, 5)
    expect proposed_visits(admin) == "ann 0" and not ann.send(Server.family_week.ours()).is_hard
    expect admin.send(
      Server.hard_weeks.set_extra(listed_family(admin, "ann").id, monday, 1)
    ) fails e and e.message == "That isn't this week any more."
  })
}

test "extra doesn't jump the line, and only a coordinator can add it" {
  play(() => {
    admin = signed_in("admin")
    (_, bo) = (asking_family(admin, "ann", "2027-02-26"), asking_family(admin, "bo", "2027-01-01"))
    vic = offering_volunteer(admin, "vic", 3)
    adding = Server.hard_weeks.set_extra(listed_family(admin, "bo").id, monday, 3)
    expect bo.send(adding) fails e and e.kind is :forbidden
    admin.send(adding)
    expect proposed_visits(admin) == "ann 2, bo 1"
    offer_this_week(vic, 7)
    expect proposed_visits(admin) == "ann 4, bo 3"
  })
}

test "extra can be taken away until a volunteer has taken it" {
  play(() => {
    admin = signed_in("admin")
    (_, vic) = (asking_family(admin, "ann", "2026-11-01"), offering_volunteer(admin, "vic", 5))
    id = listed_family(admin, "ann").id
    admin.send(Server.hard_weeks.set_extra(id, monday, 2))
    confirm_week(admin)
    vic.send(Server.board.take_chore(id, :meal, monday))

    expect admin.send(Server.hard_weeks.set_extra(id, monday, 0)) fails e
      and e.message.contains("has to stay")
    admin.send(Server.hard_weeks.set_extra(id, monday, 1))
    expect vic.send(Server.board.take_chore(id, :laundry, monday)) fails e
      and e.message.contains("isn't open")
  })
}
