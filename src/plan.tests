import test_tabs { css }
import server/scenarios { wait }
import ./families
import ./helpers {
  asking_family, confirm_week, decide_on_volunteer, details_of, joined, marks, offer_as_parent,
  offer_this_week, offering_volunteer, proposed_visits, signed_in, taking_chore, welcomed_family,
}
import ./main { play }

with scenarios

test "the plan goes round the families that are asking, newest first" with test_tabs {
  play(() => {
    admin = signed_in("admin")
    _ = asking_family(admin, "bo", "2027-02-15")
    _ = asking_family(admin, "ann", "2027-02-26")
    asking_family(admin, "cy", "2027-02-10").send(Server.families.set_most_visits(1))
    asking_family(admin, "di", "2027-02-27").send(Server.families.set_paused(true))
    _ = asking_family(admin, "ed", "2027-03-02")
    _ = asking_family(admin, "flo", "2026-12-07")
    _ = welcomed_family(admin, "gus", "2027-02-20")
    joined("hal").send(Server.families.sign_up(details_of("hal", "2027-03-01")))
    _ = (offering_volunteer(admin, "vic", 4), offering_volunteer(admin, "wes", 2))

    tab = admin.open_tab("/plan")
    expect not tab.is_visible("flo")
    tab.click("Show families whose help has tapered off")
    expect tab.texts(css("#rounds tbody tr > :not(:nth-child(3))")) == [
      "ann", "3 days old", "4", "3", "",
      "bo", "2 weeks old", "3", "2", "",
      "cy", "2 weeks old", "3", "1", "Asked for 1",
      "ed", "Due Mar 2", "–", "0", "Still expecting",
      "di", "2 days old", "4", "0", "Paused",
      "gus", "9 days old", "4", "0", "Hasn't chosen any chores",
      "flo", "12 weeks old", "0", "0", "Has tapered off",
    ]
    expect tab.texts(css(".stats dd")) == ["3", "8", "6", "0"]
    expect marks(tab, "proposed", 3) == [3, 2, 1] and marks(tab, "unmet", 3) == [1, 1, 0]

    tab.click("Confirm the visits")
    expect tab.is_visible("You've confirmed 6 visits.") and marks(tab, "open", 3) == [3, 2, 1]
  })
}

test "a baby who arrives after the week is confirmed goes to the front" with test_tabs {
  play(() => {
    admin = signed_in("admin")
    tab = admin.open_tab("/plan")
    expect tab.is_visible("There's nothing to share yet.")
    _ = (asking_family(admin, "ann", "2027-02-26"), asking_family(admin, "bo", "2027-02-15"))
    _ = offering_volunteer(admin, "vic", 2)
    confirm_week(admin)
    _ = asking_family(admin, "cy", "2027-03-01")

    tab.reload()
    expect tab.has_text(css(".banner"), "1 more for cy, 1 fewer for bo.")
    expect tab.texts(css(".stats .danger")) == ["1 left without a visit"]
    expect marks(tab, "withdrawn", 3) == [0, 0, 1]
    tab.click("Confirm the changes")
    expect marks(tab, "open", 3) == [1, 1, 0]
  })
}

test "a plan isn't confirmed if it has changed, or if its week is over" {
  play(() => {
    admin = signed_in("admin")
    _ = asking_family(admin, "ann", "2027-02-26")
    vic = offering_volunteer(admin, "vic", 2)
    seen = Seen.of(admin.send(Server.plan.this_week()).proposal)
    expect vic.send(Server.plan.confirm(seen)) fails e and e.kind is :forbidden

    offer_this_week(vic, 3)
    expect admin.send(Server.plan.confirm(seen)) fails e and e.message.contains("has changed")
    wait(24h * 7)
    offer_this_week(vic, 2)
    expect admin.send(Server.plan.confirm(seen)) fails e and e.message.contains("has changed")
  })
}

test "babies who came on the same day take turns at being first" {
  play(() => {
    admin = signed_in("admin")
    _ = (asking_family(admin, "bo", "2027-02-26"), asking_family(admin, "ann", "2027-02-26"))
    vic = offering_volunteer(admin, "vic", 1)
    expect proposed_visits(admin) == "bo 1, ann 0"
    confirm_week(admin)
    wait(24h * 7)
    offer_this_week(vic, 1)
    expect proposed_visits(admin) == "ann 1, bo 0"
  })
}

test "a removed volunteer's offer isn't shared" {
  play(() => {
    admin = signed_in("admin")
    _ = asking_family(admin, "ann", "2027-02-26")
    _ = (offering_volunteer(admin, "vic", 2), offering_volunteer(admin, "wes", 1))
    decide_on_volunteer(admin, "vic", false)
    expect proposed_visits(admin) == "ann 1"
  })
}

test "a parent's offer goes to a family that they can visit, and not to their own" {
  play(() => {
    admin = signed_in("admin")
    (ann, _) = (asking_family(admin, "ann", "2027-02-26"), asking_family(admin, "bo", "2027-02-15"))
    offer_as_parent(admin, ann, "ann", 1)
    expect proposed_visits(admin) == "ann 0, bo 1"

    // Bo's second visit still waits for Ann's first.
    offer_this_week(ann, 3)
    expect proposed_visits(admin) == "ann 0, bo 1"
    confirm_week(admin)
    ann.send(taking_chore(admin, "bo", :meal, "2027-03-03"))

    _ = offering_volunteer(admin, "vic", 1)
    expect proposed_visits(admin) == "ann 1, bo 3"
  })
}

test "once only a parent's own offer is left, it goes to the next family" {
  play(() => {
    admin = signed_in("admin")
    ann = asking_family(admin, "ann", "2027-02-26")
    _ = (asking_family(admin, "bo", "2027-02-15"), asking_family(admin, "cy", "2027-02-01"))
    offer_as_parent(admin, ann, "ann", 1)
    vic = offering_volunteer(admin, "vic", 1)
    expect proposed_visits(admin) == "ann 1, bo 1, cy 0"
    confirm_week(admin)

    vic.send(taking_chore(admin, "bo", :meal, "2027-03-03"))
    expect proposed_visits(admin) == "ann 0, bo 1, cy 1"
    confirm_week(admin)
    ann.send(taking_chore(admin, "cy", :meal, "2027-03-03"))
  })
}

test "a coordinator is told when the only offer for a family is its own" with test_tabs {
  play(() => {
    admin = signed_in("admin")
    (ann, _) = (asking_family(admin, "ann", "2027-02-26"), asking_family(admin, "bo", "2027-02-15"))
    tab = admin.open_tab("/plan")
    expect tab.count(css("#own-offer")) == 0

    offer_as_parent(admin, ann, "ann", 3)
    tab.reload()
    expect tab.texts(css("#own-offer")) == [
      "Another volunteer is needed for ann, since the only offer left is their own. Until they have a visit, nobody is given a second.",
    ]

    _ = offering_volunteer(admin, "vic", 1)
    tab.reload()
    expect tab.count(css("#own-offer")) == 0
  })
}
