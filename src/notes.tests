import test_tabs { css }
import server/scenarios { TestClient, anonymous, becomes_true, wait }
import server/two_worlds
import ./hard_weeks
import ./helpers {
  confirmed_group, date, decide_on_volunteer, first_visit, joined, notes_seen_by, taking_chore,
  writing,
}
import ./main { play }
import ./visits

with scenarios

test "a volunteer's screen has the notes from taking a chore until it's done" with test_tabs {
  play(() => {
    group = confirmed_group()
    home = group.ann.open_tab("/family")
    home.type("Address", "4 Elm Street")
    home.type("Phone", "555 0142")
    home.type("What a visitor should know", "No nuts")
    home.click("Save notes")

    tab = group.vic.open_tab("/volunteer")
    expect not tab.screen().contains("Elm")
    group.vic.send(taking_chore(group.admin, "ann", :meal, "2027-03-01"))
    expect becomes_true(
      5s,
      () => tab.texts(css(".notes p")) == ["4 Elm Street", "555 0142", "No nuts"],
    )
    tab.click("Mark done: Bring a meal for ann")
    expect not tab.screen().contains("Elm")
  })
}

const secret: Text = "Key under the mat"

test "only the family, a coordinator and the chore's holder can read the notes" {
  play(() => {
    group = confirmed_group()
    _ = group.ann.send(writing(secret))
    group.vic.send(taking_chore(group.admin, "ann", :meal, "2027-03-03"))
    group.wes.send(taking_chore(group.admin, "bo", :meal, "2027-03-03"))
    people = [
      copy group.ann,
      copy group.admin,
      copy group.vic,
      copy group.wes,
      copy group.bo,
      joined("mal"),
    ]
    expect people.map(person => notes_seen_by(person, group.admin, "ann"))
      == [secret, secret, secret, none, none, none]
  })
}

type Ending = done | handed_back | canceled_by_family | removed | week_over

test "a volunteer loses the notes however they stop holding the chore" {
  play(() => {
    group = confirmed_group()
    _ = group.ann.send(writing(secret))
    group.vic.send(taking_chore(group.admin, "ann", :meal, "2027-03-01"))
    expect notes_seen_by(group.vic, group.admin, "ann") == secret

    match each(Ending.all) {
      :done => group.vic.send(Server.visits.mark_done(first_visit(group.vic)))
      :handed_back => group.vic.send(Server.visits.cancel(first_visit(group.vic)))
      :canceled_by_family => group.ann.send(Server.visits.cancel(first_visit(group.vic)))
      :removed => decide_on_volunteer(group.admin, "vic", false)
      :week_over => wait(24h * 7)
    }

    expect notes_seen_by(group.vic, group.admin, "ann") is none
  })
}

// At the end the outsiders make every call, including any that's added later, and the test fails if
// a reply depends on the notes. Vic once held one of Ann's chores, and Wes holds one of Bo's.
test "nothing that an outsider is sent depends on a family's notes, or on its hard week" {
  set_time_limit(5m)
  two_worlds.run(play, worlds => {
    group = confirmed_group()
    group.wes.send(taking_chore(group.admin, "bo", :meal, "2027-03-03"))
    group.vic.send(taking_chore(group.admin, "ann", :meal, "2027-03-03"))
    group.vic.send(Server.visits.cancel(first_visit(group.vic)))
    _ = worlds.secretly_either(
      owner: group.ann,
      outsiders: [group.bo, group.vic, group.wes, joined("mal"), anonymous()],
      () => confide(group.ann, "Key under the mat", true),
      () => confide(group.ann, "Door code 4711", false),
    )
  })
}

fn confide(family: TestClient, notes: Str, is_hard_week: Bool) -> scenarios.Reply {
  family.send(Server.hard_weeks.say(date("2027-03-01"), is_hard_week))
  family.post_call(writing(notes))
}
