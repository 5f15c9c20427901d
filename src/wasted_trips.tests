// What becomes of a planned visit when its family's baby turns out not to have come, or it's away.
import calls { Edit }
import tasks
import test_tabs { BrowserTab, css }
import server/scenarios { TestClient, wait }
import ./families
import ./helpers {
  Inboxes, Trio, confirmed_group, date, first_visit, listed_family, notes_seen_by, open_to,
  taking_chore, visits_to, wait_until, with_meals_on,
}
import ./main { play }
import ./state { FamilyDetails }
import ./visits

with scenarios, test_tabs

fn save_date(tab: BrowserTab, arrival: Str) {
  tab.type("Baby's arrival date", arrival)
  tab.click("Save")
}

fn arrival_of(family: TestClient) -> Text {
  "{family.send(Server.families.mine()).details.arrival}"
}

test "a date after today cancels the family's planned visits, once it has agreed to that" {
  play(() => {
    Trio { cat, ann, wes } = with_meals_on(["2027-03-01", "2027-03-03"])
    wes.send(Server.visits.mark_done(first_visit(wes)))
    var inboxes = Inboxes()
    tab = ann.open_tab("/family/details")
    save_date(tab, "2027-03-10")
    expect tab.has_text(css("dialog"), "You have 1 planned visit this week.")
    tab.click("Go back")
    expect arrival_of(ann) == "2027-02-28" and inboxes.news() == []
    expect visits_to(ann) == ["2027-03-03 planned", "2027-03-01 done"]
    expect tab.value("Baby's arrival date") == "2027-03-10"

    tab.click("Save")
    tab.click("Change the date")
    expect tab.address() == "/family" and arrival_of(ann) == "2027-03-10"
    expect tab.texts(css("#notices")) == []
    expect visits_to(ann) == ["2027-03-01 done", "2027-03-03 canceled"]
    expect inboxes.news() == ["wes: Canceled for Wednesday, March 3: Bring a meal, for ann."]
    expect notes_seen_by(wes, cat, "ann") is none

    tab.close()
    wait_until(3, "09:00")
    expect inboxes.news().filter(it => not it.starts_with("admin:")) == []
    save_date(ann.open_tab("/family/details"), "2027-02-28")
    expect visits_to(ann) == ["2027-03-01 done", "2027-03-03 canceled"] and open_to(wes) == "ann 1"
  })
}

test "the page only asks if there's a planned visit, even one taken since it opened" {
  play(() => {
    group = confirmed_group()
    (anns, bos) = (
      group.ann.open_tab("/family/details"),
      group.bo.open_tab("/family/details", browser: "phone"),
    )
    group.vic.send(taking_chore(group.admin, "ann", :meal, "2027-03-07"))
    save_date(bos, "2027-03-02")
    expect bos.address() == "/family" and arrival_of(group.bo) == "2027-03-02"

    save_date(anns, "2028-03-02")
    expect anns.is_visible("That's more than 40 weeks away. Check the year.")
    save_date(anns, "2027-03-02")
    expect anns.has_text(css("dialog"), "You have 1 planned visit this week.")
    expect visits_to(group.ann) == ["2027-03-07 planned"]
  })
}

test "a visit that's taken while the date is on its way isn't canceled unasked" {
  play(() => {
    group = confirmed_group()
    tab = group.ann.open_tab("/family/details")
    tab.set_network(:late_request(3s))
    save_date(tab, "2027-03-10")
    group.vic.send(taking_chore(group.admin, "ann", :meal, "2027-03-03"))
    wait(5s)
    expect tab.has_text(css("form"), "A volunteer has just planned a visit")
    expect visits_to(group.ann) == ["2027-03-03 planned"] and arrival_of(group.ann) == "2027-02-26"
    tab.click("Save")
    tab.click("Change the date")
    expect visits_to(group.ann) == ["2027-03-03 canceled"]
  })
}

test "a chore that's taken just as its family's date is put off is never left planned" {
  may_cancel = each(false, true)
  play(() => {
    group = confirmed_group()
    saved = group.ann.send(Server.families.mine()).details
    change = Edit.of(saved, FamilyDetails { ..saved, arrival: date("2027-03-10") })
    taking = taking_chore(group.admin, "ann", :meal, "2027-03-03")
    simulate(only: [], () => {
      _ = tasks.map_index(2, i => if i == 0 {
        group.vic.post_call(taking)
      } else {
        group.ann.post_call(Server.families.change_details(change, may_cancel: may_cancel))
      })

      expect match (arrival_of(group.ann), visits_to(group.ann)) {
        ("2027-03-10", []) => true
        ("2027-03-10", ["2027-03-03 canceled"]) => may_cancel
        ("2027-02-26", ["2027-03-03 planned"]) => not may_cancel
        else => false
      }
    })
  })
}

test "a date of today and a pause cancel nothing, and the coordinator can cancel from there" {
  play(() => {
    Trio { cat, ann, .. } = with_meals_on(["2027-03-03"])
    var inboxes = Inboxes()
    save_date(ann.open_tab("/family/details"), "2027-03-01")
    expect arrival_of(ann) == "2027-03-01" and visits_to(ann) == ["2027-03-03 planned"]

    office = cat.open_tab("/members/{listed_family(cat, "ann").id}")
    office.click("Pause their visits")
    expect visits_to(ann) == ["2027-03-03 planned"] and inboxes.news() == []
    expect office.texts(css("#planned :is(strong, small)"))
      == ["Bring a meal", "Wednesday · With wes"]
    expect office.has_text(css("#planned"), "go ahead unless you cancel them")

    office.click("Cancel: Bring a meal for ann")
    office.click("Cancel the visit")
    expect office.count(css("#planned")) == 0
    expect inboxes.news() == [
      "ann: Canceled for Wednesday, March 3: Bring a meal, with wes.",
      "wes: Canceled for Wednesday, March 3: Bring a meal, for ann.",
    ]
  })
}

test "the page for pausing lists only that family's visits, and only this week's planned ones" {
  play(() => {
    group = confirmed_group()
    group.vic.send(taking_chore(group.admin, "ann", :meal, "2027-03-01"))
    group.vic.send(Server.visits.mark_done(first_visit(group.vic)))
    group.wes.send(taking_chore(group.admin, "bo", :meal, "2027-03-03"))
    group.wes.send(taking_chore(group.admin, "ann", :laundry, "2027-03-02"))
    group.wes.send(Server.visits.cancel(first_visit(group.wes)))
    group.vic.send(taking_chore(group.admin, "ann", :laundry, "2027-03-05"))

    address: Text = "/members/{listed_family(group.admin, "ann").id}"
    office = group.admin.open_tab(address)
    expect office.texts(css("#planned :is(strong, small, button)"))
      == ["Do the laundry", "Friday · With vic", "Cancel"]
    office.close()
    wait_until(8, "09:00")
    expect group.admin.open_tab(address).count(css("#planned")) == 0
  })
}

test "a volunteer can undo \"done\" after the date is put off, and no later save cancels that visit" {
  play(() => {
    Trio { cat, ann, wes } = with_meals_on(["2027-03-01"])
    var inboxes = Inboxes()
    wes.send(Server.visits.mark_done(first_visit(wes)))
    tab = ann.open_tab("/family/details")
    save_date(tab, "2027-03-10")
    expect tab.address() == "/family" and arrival_of(ann) == "2027-03-10"

    wes.send(Server.visits.undo_done(first_visit(wes)))
    expect visits_to(ann) == ["2027-03-01 planned"]
    expect notes_seen_by(wes, cat, "ann") == "Key under the mat"

    tab.click("Edit our details")
    tab.type("Neighborhood", "Old Town")
    tab.click("Save")
    expect tab.address() == "/family"
    expect ann.send(Server.families.mine()).details.neighborhood == "Old Town"
    expect visits_to(ann) == ["2027-03-01 planned"] and inboxes.news() == []
  })
}
