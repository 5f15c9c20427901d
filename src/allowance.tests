import test_tabs { css, open_blank_tab, role }
import server/scenarios
import ../share/chores { Chore }
import ./board
import ./families
import ./group
import ./helpers {
  asking_family, confirm_week, confirmed_group, date, details_of, joined, listed_family,
  offering_volunteer, sign_in_by_form, signed_in, taking_chore, writing,
}
import ./main { play }
import ./notes
import ./plan

with scenarios

test "the chart follows what the coordinator types, and a mistake isn't saved" with test_tabs {
  play(() => {
    admin = signed_in("admin")
    tab = admin.open_tab("/allowance")
    expect tab.texts(css("output")) == ["That's 24 visits in all, from a baby's first Monday on."]
    tab.type("Visits a week at first", "9")
    tab.click("Save allowance")
    expect tab.is_visible("Choose from 1 to 7 visits.")

    tab.type("Visits a week at first", "3")
    tab.type("Weeks between steps down", "1")
    tab.type("Weeks of help in all", "5")
    heights = [1, 2, 3, 4, 5, 6].map(week => tab.count(css(".taper li:nth-child({week}) i")))
    expect heights == [3, 2, 1, 1, 1, 0]
    expect tab.texts(css("output")) == ["That's 8 visits in all, from a baby's first Monday on."]
    tab.click("Save allowance")
    expect admin.send(Server.allowance.settings()).taper
      == Taper { first_visits: 3, step: 1, length: 5 }
  })
}

test "the group's day follows its time zone" with test_tabs {
  play(() => {
    admin = signed_in("admin")
    expect admin.send(Server.allowance.set_zone(Edit.of("UTC", "Mars/Olympus"))) fails e
      and e.message == "Choose a time zone from the list."

    tab = open_blank_tab()
    tab.set_time_zone("Pacific/Honolulu")
    tab.visit("/")
    sign_in_by_form(tab, "admin", "a-password")
    tab.click("Choose your group's time zone")
    tab.type("Time zone", "honol")
    tab.click(role(:option, "Pacific/Honolulu"))
    tab.click("Save time zone")
    expect admin.send(Server.group.roster()).today == date("2027-02-28")
    tab.visit("/plan")
    expect tab.is_visible("Feb 22 – Feb 28") and not tab.is_visible("Choose your group's time zone")
  })
}

test "a member can't set the allowance" {
  play(() => {
    change = Edit.of(Taper {}, Taper { first_visits: 7 })
    expect joined("ann").send(Server.allowance.set_taper(change)) fails e and e.kind is :forbidden
  })
}

fn allowances(coordinator: scenarios.TestClient) -> List<Int> {
  coordinator.send(Server.plan.this_week()).families.map(family => family.allowance)
}

test "a lower allowance begins at once, or next week if it's been used up" with test_tabs {
  play(() => {
    group = confirmed_group()
    for family in ["ann", "bo"] {
      group.vic.send(taking_chore(group.admin, family, :meal, "2027-03-03"))
    }

    group.wes.send(taking_chore(group.admin, "ann", :laundry, "2027-03-03"))
    tab = group.admin.open_tab("/allowance")
    tab.type("Visits a week at first", "2")
    tab.click("Save allowance")
    expect allowances(group.admin) == [2, 1] and not tab.screen().contains("next Monday")
    expect group.wes.send(taking_chore(group.admin, "bo", :laundry, "2027-03-03")) fails e
      and e.message.contains("isn't open")

    tab.type("Visits a week at first", "1")
    tab.click("Save allowance")
    expect allowances(group.admin) == [2, 1] and tab.screen().contains("next Monday")
    tab.close()
    scenarios.wait(24h * 7)
    expect allowances(group.admin) == [1, 1]
    expect not group.admin.send(Server.allowance.settings()).is_deferred
  })
}

test "a family can't move its date to one that allows fewer visits than it has" {
  play(() => {
    group = confirmed_group()
    group.vic.send(taking_chore(group.admin, "ann", :meal, "2027-03-03"))
    saved = details_of("ann", "2027-02-26")
    change = Edit.of(saved, details_of("ann", "2026-02-26"))
    expect group.ann.send(Server.families.change_details(change)) fails e
      and e.message.contains("fewer visits than you have")
    _ = group.ann.send(
      Server.families.change_details(Edit.of(saved, details_of("ann", "2027-01-01")))
    )
    expect allowances(group.admin) == [3, 1]
  })
}

fn changing_zone(from: Str, to: Str) -> calls.ExportCall<Text?> {
  Server.allowance.set_zone(Edit.of(from, to))
}

// At 09:00 UTC on Monday, it's 22:00 on Sunday in Pago Pago.
test "a new time zone doesn't bring back a week's visits, or their notes" with test_tabs {
  play(() => {
    admin = signed_in("admin")
    (ann, vic) = (asking_family(admin, "ann", "2027-02-27"), offering_volunteer(admin, "vic", 3))
    _ = ann.send(writing("Key under the mat"))
    confirm_week(admin)
    id = listed_family(admin, "ann").id
    for chore in [Chore.meal, :laundry, :meal] {
      vic.send(Server.board.take_chore(id, chore, date("2027-03-03")))
    }

    scenarios.wait(24h * 7)
    _ = admin.send(Server.allowance.set_taper(Edit.of(Taper {}, Taper { first_visits: 1 })))
    tab = admin.open_tab("/allowance")
    tab.type("Time zone", "pago")
    tab.click(role(:option, "Pacific/Pago Pago"))
    tab.click("Save time zone")
    expect admin.send(Server.plan.this_week()).families.map(it => (it.taken, it.allowance))
      == [(0, 1)]
    expect vic.send(Server.notes.of_family(id)) is none
    expect tab.screen().contains("Choose this zone once it's Monday in both places.")

    tab.close()
    scenarios.wait(2h)
    expect admin.send(changing_zone("UTC", "Pacific/Pago_Pago")) == "Pacific/Pago_Pago"
  })
}

// Last week is empty here. Going back to it would leave Ann's visit in a later week, where a lower
// allowance, or removing Vic, would miss it.
test "a new time zone doesn't leave a visit in a week that hasn't begun" {
  play(() => {
    group = confirmed_group()
    group.vic.send(taking_chore(group.admin, "ann", :meal, "2027-03-03"))
    expect group.admin.send(changing_zone("UTC", "Pacific/Pago_Pago")) fails e
      and e.message.contains("another week there")
  })
}

test "a new time zone can change the day, or begin next week early" {
  play(() => {
    group = confirmed_group()
    group.vic.send(taking_chore(group.admin, "ann", :meal, "2027-03-03"))
    scenarios.wait(24h)
    _ = group.admin.send(changing_zone("UTC", "Pacific/Pago_Pago"))
    expect group.admin.send(Server.group.roster()).today == date("2027-03-01")

    scenarios.wait(24h * 5 + 2h)
    _ = group.admin.send(changing_zone("Pacific/Pago_Pago", "Pacific/Kiritimati"))
    expect group.admin.send(Server.group.roster()).today == date("2027-03-08")
    expect group.admin.send(changing_zone("Pacific/Kiritimati", "UTC")) fails e
      and e.kind is :invalid
  })
}
