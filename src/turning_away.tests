import calls { Edit }
import tasks
import test_tabs { css }
import server/scenarios { TestClient, wait }
import server/two_worlds
import ./account
import ./families
import ./helpers {
  confirm_week, confirmed_group, day_old, first_visit, hungry_family, listed_family,
  make_awkward_calls, not_open, notes_seen_by, offer_this_week, offering_volunteer, open_to,
  signed_in, taking_chore, ten_weeks_old, turn_away_first,
}
import ./main { play }
import ./visits

with scenarios

fn turned_away_by(family: TestClient) -> List<TurnedAway> {
  family.send(Server.families.mine()).turned_away
}

test "a family turns a volunteer away from a visit, and later takes them back" with test_tabs {
  play(() => {
    group = confirmed_group()
    for family in ["ann", "bo"] {
      group.vic.send(taking_chore(group.admin, family, :meal, "2027-03-03"))
    }

    group.wes.send(taking_chore(group.admin, "ann", :laundry, "2027-03-03"))
    home = group.ann.open_tab("/family")
    expect home.count(css("#turned-away")) == 0
    home.click("Turn away vic: Bring a meal for ann")
    home.click("Turn them away")
    expect home.texts(css("#turned-away li > div > *")) == ["vic"]
    expect not home.is_visible("Turn away vic: Bring a meal for ann")

    visits = group.admin.send(Server.visits.this_week())
    expect visits.map(it => "{it.volunteer} {it.family} {it.visit.progress.name}")
      == ["vic bo planned", "wes ann planned", "vic ann canceled"]

    _ = group.vic.send(Server.account.rename(Edit.of("vic", "wes")))
    office = group.admin.open_tab("/members/{listed_family(group.admin, "ann").id}")
    expect office.texts(css("#turned-away li > div > *")) == ["vic", "Now goes by wes"]
    expect office.count(css("#turned-away button")) == 0

    home.click("Take back vic")
    home.click("Take them back")
    expect home.count(css("#turned-away")) == 0
  })
}

test "only the family can turn its volunteer away, or take them back" {
  play(() => {
    group = confirmed_group()
    group.vic.send(taking_chore(group.admin, "ann", :meal, "2027-03-03"))
    turning = Server.turning_away.turn_away(first_visit(group.vic).value.id)
    others = [copy group.vic, copy group.bo, copy group.admin]
    for person in others { expect person.send(turning) fails e and e.kind is :not_found }
    expect not group.admin.send(Server.visits.this_week())[0].may_turn_away

    group.ann.send(turning)
    taking_back = Server.turning_away.take_back(turned_away_by(group.ann)[0].id)
    for person in others {
      expect person.send(taking_back) fails e and e.kind is :not_found
    }

    expect turned_away_by(group.ann).map(it => it.name) == ["vic"]
    expect turned_away_by(group.bo).is_empty()
  })
}

test "a volunteer is kept out, through new weeks and new names, until they're taken back" {
  play(() => {
    admin = signed_in("admin")
    (ann, _) = (hungry_family(admin, "ann", day_old), hungry_family(admin, "bo", ten_weeks_old))
    (wes, xia) = (offering_volunteer(admin, "wes", 1), offering_volunteer(admin, "xia", 1))
    confirm_week(admin)
    wes.send(taking_chore(admin, "ann", :meal, "2027-03-01"))
    turn_away_first(ann)
    expect first_visit(wes).value.progress is :canceled and notes_seen_by(wes, admin, "ann") is none
    expect wes.send(taking_chore(admin, "ann", :meal, "2027-03-01")) fails e
      and e.message == not_open
    expect open_to(wes) == "bo 1" and open_to(xia) == "ann 1, bo 1"
    xia.send(taking_chore(admin, "ann", :meal, "2027-03-01"))

    wait(24h * 7)
    _ = wes.send(Server.account.rename(Edit.of("wes", "Wesley")))
    offer_this_week(wes, 1)
    confirm_week(admin)
    taking = taking_chore(admin, "ann", :meal, "2027-03-08")
    expect wes.send(taking) fails e and e.message == not_open
    ann.send(Server.turning_away.take_back(turned_away_by(ann)[0].id))
    wes.send(taking)
  })
}

test "a volunteer who is turned away can't get back in by undoing a visit" {
  play(() => {
    admin = signed_in("admin")
    (ann, wes) = (hungry_family(admin, "ann", day_old), offering_volunteer(admin, "wes", 1))
    confirm_week(admin)
    wes.send(taking_chore(admin, "ann", :meal, "2027-03-01"))
    wes.send(Server.visits.mark_done(first_visit(wes)))
    turn_away_first(ann)
    expect wes.send(Server.visits.undo_done(first_visit(wes))) fails e
      and e.message == "That visit can't be reopened."
    expect first_visit(wes).value.progress is :done and notes_seen_by(wes, admin, "ann") is none

    taking_back = Server.turning_away.take_back(turned_away_by(ann)[0].id)
    for person in [wes, admin] {
      expect person.send(taking_back) fails e and e.kind is :not_found
    }

    expect turned_away_by(ann).map(it => it.name) == ["wes"]
  })
}

test "a volunteer who is turned away isn't told that a second visit is on hold" {
  play(() => {
    group = confirmed_group()
    group.vic.send(taking_chore(group.admin, "ann", :meal, "2027-03-03"))
    turn_away_first(group.ann)
    group.wes.send(taking_chore(group.admin, "ann", :meal, "2027-03-03"))
    expect group.vic.send(taking_chore(group.admin, "ann", :laundry, "2027-03-03")) fails e
      and e.kind is :invalid
      and e.message == not_open
  })
}

test "a volunteer who takes a chore just as they're turned away doesn't keep it" {
  play(() => {
    group = confirmed_group()
    for family in ["ann", "bo"] {
      group.vic.send(taking_chore(group.admin, family, :meal, "2027-03-03"))
    }

    offer_this_week(group.vic, 3)
    turning = Server.turning_away.turn_away(group.ann.send(Server.visits.to_us())[0].visit.id)
    taking = taking_chore(group.admin, "ann", :laundry, "2027-03-03")
    simulate(only: [], () => {
      _ = tasks.map_index(2, i => if i == 0 {
        group.vic.post_call(taking)
      } else {
        group.ann.post_call(turning)
      })

      expect group.ann.send(Server.visits.to_us()).all(it => it.visit.progress is :canceled)
      expect notes_seen_by(group.vic, group.admin, "ann") is none
    })
  })
}

// In one world Ann turns Vic away, and in the other she only cancels his visit.
test "no other member can tell whom a family has turned away" {
  set_time_limit(5m)
  two_worlds.run(play, worlds => {
    group = confirmed_group()
    group.vic.send(taking_chore(group.admin, "ann", :meal, "2027-03-03"))
    seen = first_visit(group.vic)
    _ = worlds.secretly_either(
      owner: group.ann,
      outsiders: [group.bo, group.wes],
      () => group.ann.post_call(Server.turning_away.turn_away(seen.value.id)),
      () => group.ann.post_call(Server.visits.cancel(seen)),
    )
    make_awkward_calls([group.bo, group.wes])
    _ = group.bo.post_call(Server.account.rename(Edit.of("bo", "vic")))
    _ = group.wes.post_call(Server.account.rename(Edit.of("wes", "vic")))
  })
}
