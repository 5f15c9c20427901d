import test_tabs { css }
import server/scenarios { becomes_true, wait }
import ./board
import ./group
import ./helpers {
  confirm_week, confirmed_group, date, day_old, decide_on_family, decide_on_volunteer, first_visit,
  hungry_family, listed_family, marks, offer_as_parent, offering_volunteer, open_to,
  proposed_visits, signed_in, taking_chore, texts_at,
}
import ./main { play }
import ./notes

with scenarios

const rows = ".visit:not(.open) :is(strong, p small, .badge)"

test "a volunteer moves a visit and marks it done, and everyone sees that" with test_tabs {
  play(() => {
    group = confirmed_group()
    group.vic.send(taking_chore(group.admin, "ann", :meal, "2027-03-03"))
    group.wes.send(taking_chore(group.admin, "bo", :laundry, "2027-03-02"))
    (tab, home) = (group.vic.open_tab("/volunteer"), group.ann.open_tab("/family"))
    expect tab.texts(css(rows)) == ["Bring a meal", "Wednesday · For ann"]

    tab.click("Change day: Bring a meal for ann")
    tab.click("Friday")
    tab.click("Move the visit")
    expect becomes_true(5s, () => home.texts(css(rows)) == ["Bring a meal", "Friday · With vic"])

    expect not tab.is_visible("Mark done: Bring a meal for ann")
    expect tab.has_text(css("main"), "If you went early, change the day first.")
    tab.click("Change day: Bring a meal for ann")
    tab.click("Today")
    tab.click("Move the visit")
    tab.click("Mark done: Bring a meal for ann")
    expect tab.texts(css(rows)) == ["Bring a meal", "Today · For ann", "Done"]
    office = group.admin.open_tab("/plan")
    expect office.texts(css("#visits tbody tr > *")) == [
      "bo", "Do the laundry", "wes", "Tuesday", "Planned", "Cancel",
      "ann", "Bring a meal", "vic", "Today", "Done", "Cancel",
    ]
    expect office.texts(css(".stats dd")) == ["2", "7", "4", "2", "1 done"]
    expect marks(office, "done", 2) == [1, 0] and marks(office, "taken", 2) == [0, 1]

    tab.click("Undo: Bring a meal for ann")
    expect tab.texts(css(rows)) == ["Bring a meal", "Today · For ann"]
  })
}

test "a canceled first visit is open again, and goes before any second one" with test_tabs {
  play(() => {
    group = confirmed_group()
    for family in ["ann", "bo"] {
      group.vic.send(taking_chore(group.admin, family, :meal, "2027-03-03"))
    }

    seen = first_visit(group.vic)
    home = group.ann.open_tab("/family")
    home.click("Cancel: Bring a meal for ann")
    home.click("Cancel the visit")
    expect home.texts(css(rows)) == ["Bring a meal", "Wednesday · With vic", "Canceled"]
    expect group.vic.send(Server.visits.mark_done(seen)) fails e
      and e.message == "That visit has been canceled."

    expect group.wes.send(taking_chore(group.admin, "bo", :laundry, "2027-03-03")) fails e
      and e.message.contains("waiting")
    group.wes.send(taking_chore(group.admin, "ann", :meal, "2027-03-03"))
    expect group.vic.send(Server.board.open_chores()).spare == 1
  })
}

test "each person can do to a visit just what they're offered" {
  play(() => {
    group = confirmed_group()
    group.vic.send(taking_chore(group.admin, "ann", :meal, "2027-03-01"))
    seen = first_visit(group.vic)
    expect group.vic.send(Server.visits.to_make())[0].actions == [:mark_done, :move, :cancel]
    expect group.ann.send(Server.visits.to_us())[0].actions == [:cancel]
    expect group.wes.send(Server.visits.to_make()).is_empty()
    expect group.bo.send(Server.visits.to_us()).is_empty()

    changes = [Server.visits.mark_done(seen), Server.visits.move(seen, date("2027-03-05"))]
    for change in changes {
      for person in [copy group.ann, copy group.admin] {
        expect person.send(change) fails e and e.message == "Only its volunteer can do that."
      }
    }

    for change in changes[..] + [Server.visits.cancel(seen), Server.visits.undo_done(seen)] {
      for person in [copy group.bo, copy group.wes] {
        expect person.send(change) fails e and e.kind is :not_found
      }
    }

    group.vic.send(Server.visits.mark_done(seen))
    expect group.admin.send(Server.visits.cancel(seen)) fails e and e.code == "changed_elsewhere"
    done = first_visit(group.vic)
    wait(24h * 7)
    expect group.admin.send(Server.visits.cancel(done)) fails e
      and e.message.contains("marked done")
  })
}

test "last week's visit can still be marked done, but not moved or undone" {
  play(() => {
    group = confirmed_group()
    group.vic.send(taking_chore(group.admin, "ann", :meal, "2027-03-03"))
    wait(24h * 7)
    seen = first_visit(group.vic)
    expect group.vic.send(Server.visits.move(seen, date("2027-03-09"))) fails e
      and e.message == "That visit's week is over."
    group.vic.send(Server.visits.mark_done(seen))
    expect group.vic.send(Server.visits.to_make()).is_empty()
    expect group.vic.send(Server.visits.undo_done(Seen.of(SeenVisit {
      ..seen.value,
      progress: :done,
    }))) fails e and e.message == "That visit's week is over."
  })
}

test "removing a volunteer or a family cancels their planned visits, and keeps the done ones" {
  play(() => {
    group = confirmed_group()
    for family in ["ann", "bo"] {
      group.vic.send(taking_chore(group.admin, family, :meal, "2027-03-01"))
    }

    group.wes.send(taking_chore(group.admin, "ann", :laundry, "2027-03-03"))
    group.vic.send(Server.visits.mark_done(first_visit(group.vic)))

    decide_on_volunteer(group.admin, "vic", false)
    decide_on_family(group.admin, "ann", false)
    visits = group.admin.send(Server.visits.this_week())
    expect visits.map(it => "{it.volunteer} {it.family} {it.visit.progress.name}")
      == ["vic ann done", "vic bo canceled", "wes ann canceled"]
    expect proposed_visits(group.admin) == "ann 1, bo 2"
    expect group.vic.send(Server.visits.to_make()).is_empty()
  })
}

test "undoing a visit doesn't open the notes of a family that has left" {
  play(() => {
    group = confirmed_group()
    group.vic.send(taking_chore(group.admin, "ann", :meal, "2027-03-01"))
    group.vic.send(Server.visits.mark_done(first_visit(group.vic)))
    ann = listed_family(group.admin, "ann")
    group.admin.send(Server.group.decide_family(Seen.of(ann), false))
    expect group.vic.send(Server.visits.undo_done(first_visit(group.vic))) fails e
      and e.message == "That family has left the group."
    expect group.vic.send(Server.notes.of_family(ann.id)) is none
  })
}

test "a visit is flagged once its day has passed, and into the next week" with test_tabs {
  play(() => {
    group = confirmed_group()
    group.vic.send(taking_chore(group.admin, "ann", :meal, "2027-03-01"))
    var shown = List<Text>()
    for days in [0, 1, 6] {
      wait(24h * days)
      tab = group.vic.open_tab("/volunteer")
      shown.push(tab.texts(css(rows)).join(", "))
      tab.close()
    }

    expect shown == [
      "Bring a meal, Today · For ann",
      "Bring a meal, Monday · For ann, Not marked done",
      "Bring a meal, Mar 1 · For ann, Not marked done",
    ]
  })
}

test "a visit can't be marked done before its day, unless it's moved first" {
  play(() => {
    admin = signed_in("admin")
    (_, wes) = (hungry_family(admin, "ann", day_old), offering_volunteer(admin, "wes", 1))
    confirm_week(admin)
    wes.send(taking_chore(admin, "ann", :meal, "2027-03-07"))
    expect wes.send(Server.visits.mark_done(first_visit(wes))) fails e
      and e.message == "That visit's day hasn't come. If you went early, change its day first."
    wes.send(Server.visits.move(first_visit(wes), date("2027-03-01")))
    wes.send(Server.visits.mark_done(first_visit(wes)))
  })
}

test "a coordinator can cancel a visit that's marked done, and its family can't" with test_tabs {
  play(() => {
    admin = signed_in("admin")
    (ann, wes) = (hungry_family(admin, "ann", day_old), offering_volunteer(admin, "wes", 1))
    confirm_week(admin)
    wes.send(taking_chore(admin, "ann", :meal, "2027-03-01"))
    wes.send(Server.visits.mark_done(first_visit(wes)))
    for person in [ann, copy wes] {
      expect person.send(Server.visits.cancel(first_visit(wes))) fails e
        and e.message == "That visit has been marked done."
    }

    office = admin.open_tab("/plan")
    office.click("Cancel: Bring a meal for ann")
    expect office.has_text(
      css("dialog"),
      "It's marked done, so only cancel it if it never happened.",
    )
    office.click("Cancel the visit")
    expect open_to(wes) == "ann 1" and wes.send(Server.board.open_chores()).spare == 1
    expect wes.send(Server.visits.undo_done(first_visit(wes))) fails e
      and e.message == "That visit has been canceled."
  })
}

test "a coordinator's own visit only has \"Cancel\", except under Volunteering" with test_tabs {
  play(() => {
    cat = signed_in("admin")
    _ = hungry_family(cat, "ann", day_old)
    offer_as_parent(cat, cat, "Admin", 1)
    confirm_week(cat)
    cat.send(taking_chore(cat, "ann", :meal, "2027-03-01"))
    expect texts_at(cat, "/plan", "#visits tbody button") == ["Cancel"]
    expect texts_at(cat, "/members/{listed_family(cat, "ann").id}", ".visit button") == ["Cancel"]
    expect texts_at(cat, "/volunteer", ".visit button") == ["Mark done", "Change day", "Cancel"]
  })
}
