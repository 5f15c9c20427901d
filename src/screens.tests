// Checks that every screen fits a phone. `busy_week` also suits `stet eval`, for screenshots.
import calls { Edit }
import test_tabs { BrowserTab, css }
import server/scenarios { TestClient, wait }
import ../share/chores { Chore }
import ./account
import ./board
import ./families
import ./hard_weeks
import ./helpers {
  change_date, confirm_week, date, decide_on_family, first_visit, joined, listed_family,
  offering_volunteer, signed_in, taking_chore, turn_away_first,
}
import ./main { play }
import ./notes { NoteFields }
import ./state { FamilyDetails }
import ./visits
import ./volunteers

with scenarios, test_tabs

data Cast { coordinator: TestClient, family: TestClient, volunteer: TestClient }

data Household { name: Text, neighborhood: Text, arrival: Text, chores: List<Chore> }

const households: List<Household> = [
  Household {
    name: "The Okafors",
    neighborhood: "Hillside",
    arrival: "2027-02-24",
    chores: [:meal, :nap, :laundry, :dog],
  },
  Household {
    name: "Maya and Sam",
    neighborhood: "Old Town",
    arrival: "2027-02-17",
    chores: [:groceries, :dishes],
  },
  Household {
    name: "The Lindqvist-Castellanos family",
    neighborhood: "Mill Pond",
    arrival: "2027-02-05",
    chores: [:siblings, :meal],
  },
  Household {
    name: "Noor Haddad",
    neighborhood: "",
    arrival: "2027-01-09",
    chores: [:company, :ride],
  },
  Household {
    name: "The Parks",
    neighborhood: "Riverside",
    arrival: "2027-03-19",
    chores: [:meal],
  },
]

fn settle(coordinator: TestClient, login: Str, household: Household) -> TestClient {
  Household { name, neighborhood, arrival, chores } = household
  family = joined(login)
  family.send(Server.families.sign_up(FamilyDetails { name, neighborhood, arrival: date(arrival) }))
  for chore in chores { family.send(Server.families.place_chore(chore, none)) }
  decide_on_family(coordinator, name, true)
  family
}

// It's Tuesday. Some visits are taken, one is done, and a late offer has changed the plan.
fn busy_week() -> Cast {
  coordinator = signed_in("admin")
  logins = ["Ada", "Maya", "Elsa", "Noor", "Jin"]
  homes = List.filled_by(logins.size, i => settle(coordinator, logins[i], households[i]))
  _ = homes[0].send(
    Server.notes.save(
      Edit.of(
        NoteFields {},
        NoteFields {
          address: "14 Alder Row, top bell",
          phone: "555 0142",
          text: "No nuts, please. Text instead of ringing, in case she's asleep.",
        },
      )
    )
  )
  homes[3].send(Server.hard_weeks.say(date("2027-03-01"), true))
  (priya, tom) =
    (offering_volunteer(coordinator, "Priya", 4), offering_volunteer(coordinator, "Tom", 3))
  confirm_week(coordinator)

  ids = households.map(household => listed_family(coordinator, household.name).id)
  priya.send(Server.board.take_chore(ids[1], :groceries, date("2027-03-01")))
  priya.send(Server.visits.mark_done(first_visit(priya)))
  priya.send(Server.board.take_chore(ids[0], :meal, date("2027-03-03")))
  tom.send(Server.board.take_chore(ids[3], :company, date("2027-03-05")))
  _ = offering_volunteer(coordinator, "Grace", 1)
  joined("Ben").send(Server.volunteers.sign_up())
  wait(24h)
  Cast { coordinator, family: homes[0], volunteer: priya }
}

const long_name = "W".repeat(100)

fn rename(person: TestClient, name: Str) {
  _ = person.send(Server.account.rename(Edit.of(person.send(Server.account.me()).name, name)))
}

// Everyone has the longest name that's allowed, and it's in every place where one can be shown.
fn week_of_long_names() -> Cast {
  coordinator = signed_in("admin")
  household = Household { ..households[0], name: long_name, neighborhood: "W".repeat(60) }
  family = settle(coordinator, "Ada", household)
  (priya, tom) =
    (offering_volunteer(coordinator, "Priya", 2), offering_volunteer(coordinator, "Tom", 2))
  confirm_week(coordinator)
  for person in [copy coordinator, copy family, copy priya, copy tom] { rename(person, long_name) }

  taking = taking_chore(coordinator, long_name, :meal, "2027-03-01")
  tom.send(taking)
  turn_away_first(family)
  rename(tom, "M".repeat(100))
  priya.send(taking)
  change_date(family, "2027-02-25")
  Cast { coordinator, family, volunteer: priya }
}

// `dialogs` has a button for each dialog that's to be opened there.
data Screen { person: TestClient, address: Text, dialogs: List<Text> = [] }

const phone = 360
const phone_to_laptop = [320, 360, 430, 667, 844, 932, 1280]

// Returns each screen that has `parts` which are too wide, and each dialog that is. A screen is
// tried as it's resized and as it loads. `is_ready` says whether it shows what the test is about.
fn too_wide(
  screens: [Screen],
  widths: [Int],
  parts: Str,
  is_ready: fn(BrowserTab) -> Bool,
) -> List<Text> {
  var found = List<Text>()
  for screen in screens {
    tab = screen.person.open_tab(screen.address)
    for width in widths {
      place: Text = "{screen.address} at {width}"
      tab.resize(width, 740)
      if tab.overflows_horizontally(css(parts)) { found.push("{place}, resized") }
      tab.reload()
      expect is_ready(tab)
      if tab.overflows_horizontally(css(parts)) { found.push(place) }
      for i, button in screen.dialogs {
        tab.click(button)
        if tab.overflows_horizontally(css("dialog")) { found.push("dialog {i} of {place}") }
        tab.press("escape")
      }
    }

    tab.close()
  }

  found
}

fn has_heading(tab: BrowserTab) -> Bool { tab.count(css("h1")) == 1 }

test "every screen fits a phone" {
  set_time_limit(2m)
  play(() => {
    Cast { coordinator, family, volunteer } = busy_week()
    screens = [
      Screen { person: coordinator, address: "/plan" },
      Screen { person: coordinator, address: "/members" },
      Screen { person: coordinator, address: "/allowance" },
      Screen { person: coordinator, address: "/people" },
      Screen { person: coordinator, address: "/account" },
      Screen { person: family, address: "/family" },
      Screen { person: family, address: "/family/details" },
      Screen { person: volunteer, address: "/volunteer" },
    ]
    expect too_wide(screens, [phone], "html", has_heading) == []
  })
}

test "the tables of offers and past weeks fit a phone, held either way" {
  set_time_limit(2m)
  play(() => {
    screens = [Screen { person: busy_week().coordinator, address: "/plan" }]
    wait(24h * 7)
    found = too_wide(screens, phone_to_laptop, ":is(#offers, #past) .data-table", tab => {
      tab.count(css("#offers tbody tr")) == 3 and tab.count(css("#past tbody tr")) == 1
    })

    expect found == []
  })
}

test "usual numbers fit a phone, held either way" {
  set_time_limit(2m)
  play(() => {
    Cast { coordinator, volunteer, .. } = busy_week()
    volunteer.send(Server.volunteers.set_usual(2))
    rename(volunteer, long_name)
    wait(24h * 14)
    screens = [
      Screen { person: volunteer, address: "/volunteer" },
      Screen { person: coordinator, address: "/plan" },
    ]
    parts = "html, .offer :is(p, .segmented, button), #offers :is(.data-table, td)"
    found = too_wide(screens, phone_to_laptop, parts, tab => {
      tab.count(css(".offer .badge, #offers td", text: "2, usual")) == 2
    })

    expect found == []
  })
}

// A name that's cut off, or has to be scrolled to, doesn't fit either.
const around_names =
  "html, main :is(hgroup, p, .visit, .list > li, td, .card, .data-table), #turned-away small"

test "the longest names fit every screen and dialog, on a phone and on a laptop" {
  set_time_limit(2m)
  play(() => {
    Cast { coordinator, family, volunteer } = week_of_long_names()
    (id, visit) = (listed_family(coordinator, long_name).id, "Bring a meal for {long_name}")
    stranger = joined("Ben")
    rename(stranger, long_name)
    screens = [
      Screen { person: stranger, address: "/" },
      Screen { person: coordinator, address: "/plan" },
      Screen {
        person: coordinator,
        address: "/members",
        dialogs: [css("#families .decision button")],
      },
      Screen { person: coordinator, address: "/members/{id}" },
      Screen { person: coordinator, address: "/people", dialogs: ["Disable Priya@example.com"] },
      Screen { person: family, address: "/account" },
      Screen { person: family, address: "/family/details" },
      Screen {
        person: family,
        address: "/family",
        dialogs: ["Turn away {long_name}: {visit}", "Take back {long_name}"],
      },
      Screen {
        person: volunteer,
        address: "/volunteer",
        dialogs: ["Change day: {visit}", "Do the laundry for {long_name}"],
      },
    ]
    expect too_wide(screens, [phone, 1280], around_names, has_heading) == []
  })
}

test "the longest names fit beside \"Hard last week\", and among the earlier volunteers" {
  set_time_limit(2m)
  play(() => {
    Cast { coordinator, family, .. } = week_of_long_names()
    family.send(Server.hard_weeks.say(date("2027-03-01"), true))
    wait(24h * 7)
    office = [Screen { person: coordinator, address: "/plan" }]
    expect too_wide(office, [phone], around_names, tab => tab.is_visible("Hard last week")) == []
    home = [Screen { person: family, address: "/family" }]
    found = too_wide(home, [phone], around_names, tab => {
      tab.texts(css("#earlier-volunteers strong")) == [long_name]
    })

    expect found == []
  })
}
