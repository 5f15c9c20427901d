import test_tabs { BrowserTab, css }
import server/scenarios { wait }
import ./board
import ./families
import ./hard_weeks
import ./helpers {
  asking_family, confirm_week, date, details_of, joined, listed_family, offering_volunteer,
  signed_in, welcomed_family,
}
import ./main { play }

with scenarios, test_tabs

fn headline(tab: BrowserTab) -> Text { tab.texts(css("#our-week h2")).join("") }

test "a family follows its week from the line to its visits, which go down its ranking" {
  play(() => {
    admin = signed_in("admin")
    (ann, vic) = (asking_family(admin, "ann", "2027-02-15"), offering_volunteer(admin, "vic", 7))
    tab = ann.open_tab("/family")
    expect headline(tab) == "You're in line for up to 3 visits"
    expect tab.attribute(css(".taper [aria-current]"), "aria-label") == "3 visits at 2 weeks old"

    id = listed_family(admin, "ann").id
    admin.send(Server.hard_weeks.set_extra(id, date("2027-03-01"), 1))
    confirm_week(admin)
    vic.send(Server.board.take_chore(id, :laundry, date("2027-03-04")))
    tab.reload()
    expect headline(tab) == "You have 4 visits"
    expect tab.is_visible("Your allowance this week is 4 visits, including 1 extra.")
    expect tab.texts(css(".visit strong, .visit small")) == [
      "Do the laundry", "Thursday · With vic",
      "Bring a meal", "Waiting for a volunteer",
      "Bring a meal", "Waiting for a volunteer",
      "Do the laundry", "Waiting for a volunteer",
    ]

    tab.close()
    wait(24h * 14)
    later = ann.open_tab("/family")
    expect later.is_visible("Your allowance this week is 2 visits.")
      and later.count(css(".visit")) == 0
  })
}

test "a family that has no visit is told why" {
  play(() => {
    admin = signed_in("admin")
    (waiting, paused) = (joined("ann"), asking_family(admin, "bo", "2027-02-20"))
    waiting.send(Server.families.sign_up(details_of("ann", "2027-02-20")))
    paused.send(Server.families.set_paused(true))
    families = [
      waiting,
      paused,
      asking_family(admin, "cy", "2027-03-02"),
      asking_family(admin, "di", "2026-12-07"),
      welcomed_family(admin, "ed", "2027-02-20"),
      asking_family(admin, "flo", "2026-12-08"),
      asking_family(admin, "gus", "2027-03-01"),
    ]
    _ = offering_volunteer(admin, "vic", 1)
    confirm_week(admin)

    expect families.map(family => headline(family.open_tab("/family"))) == [
      "Visits begin once you're in the group",
      "Your visits are paused",
      "Visits begin when your baby comes",
      "Your weeks of help have ended",
      "Tell us what would help",
      "No visit for you yet",
      "You have 1 visit",
    ]
  })
}
