// Tries every screen on a realistic week. `busy_week` also suits `stet eval`, for screenshots.
import calls { Edit }
import test_tabs { BrowserTab, css, role }
import server/scenarios { TestClient, wait }
import ../share/chores { Chore }
import ./account
import ./board
import ./families
import ./hard_weeks
import ./helpers {
  Trio, change_date, confirm_week, date, decide_on_family, first_visit, joined, listed_family,
  offer_this_week, offering_volunteer, signed_in, taking_chore, turn_away_first, with_meals_on,
}
import ./main { play }
import ./notes { NoteFields }
import ./state { FamilyDetails }
import ./visits
import ./volunteers

with scenarios, test_tabs

data Cast { coordinator: TestClient, family: TestClient, volunteer: TestClient }

data Household { name: Text, neighborhood: Text, arrival: Text, chores: List<Chore> }

const households: List<Household> = [
  Household {
    name: "The Okafors",
    neighborhood: "Hillside",
    arrival: "2027-02-24",
    chores: [:meal, :nap, :laundry, :dog],
  },
  Household {
    name: "Maya and Sam",
    neighborhood: "Old Town",
    arrival: "2027-02-17",
    chores: [:groceries, :dishes],
  },
  Household {
    name: "The Lindqvist-Castellanos family",
    neighborhood: "Mill Pond",
    arrival: "2027-02-05",
    chores: [:siblings, :meal],
  },
  Household {
    name: "Noor Haddad",
    neighborhood: "",
    arrival: "2027-01-09",
    chores: [:company, :ride],
  },
  Household {
    name: "The Parks",
    neighborhood: "Riverside",
    arrival: "2027-03-19",
    chores: [:meal],
  },
]

fn settle(coordinator: TestClient, login: Str, household: Household) -> TestClient {
  Household { name, neighborhood, arrival, chores } = household
  family = joined(login)
  family.send(Server.families.sign_up(FamilyDetails { name, neighborhood, arrival: date(arrival) }))
  for chore in chores { family.send(Server.families.place_chore(chore, none)) }
  decide_on_family(coordinator, name, true)
  family
}

// It's Tuesday. Some visits are taken, one is done, and a late offer has changed the plan.
fn busy_week() -> Cast {
  coordinator = signed_in("admin")
  logins = ["Ada", "Maya", "Elsa", "Noor", "Jin"]
  homes = List.filled_by(logins.size, i => settle(coordinator, logins[i], households[i]))
  _ = homes[0].send(
    Server.notes.save(
      Edit.of(
        NoteFields {},
        NoteFields {
          address: "14 Alder Row, top bell",
          phone: "555 0142",
          text: "No nuts, please. Text instead of ringing, in case she's asleep.",
        },
      )
    )
  )
  homes[3].send(Server.hard_weeks.say(date("2027-03-01"), true))
  (priya, tom) =
    (offering_volunteer(coordinator, "Priya", 4), offering_volunteer(coordinator, "Tom", 3))
  confirm_week(coordinator)

  ids = households.map(household => listed_family(coordinator, household.name).id)
  priya.send(Server.board.take_chore(ids[1], :groceries, date("2027-03-01")))
  priya.send(Server.visits.mark_done(first_visit(priya)))
  priya.send(Server.board.take_chore(ids[0], :meal, date("2027-03-03")))
  tom.send(Server.board.take_chore(ids[3], :company, date("2027-03-05")))
  _ = offering_volunteer(coordinator, "Grace", 1)
  joined("Ben").send(Server.volunteers.sign_up())
  wait(24h)
  Cast { coordinator, family: homes[0], volunteer: priya }
}

test "every screen fits a phone" {
  set_time_limit(2m)
  play(() => {
    Cast { coordinator, family, volunteer } = busy_week()
    screens: List<(TestClient, List<Text>)> = [
      (coordinator, ["/plan", "/members", "/allowance", "/people", "/account"]),
      (family, ["/family", "/family/details"]),
      (volunteer, ["/volunteer"]),
    ]
    for (person, addresses) in screens {
      tab = person.open_tab("/")
      tab.resize(360, 740)
      for address in addresses {
        tab.visit(address)
        expect tab.count(css("h1")) == 1 and not tab.overflows_horizontally(css("html"))
      }
    }
  })
}

test "the tables of offers and past weeks fit a phone, held either way" {
  set_time_limit(2m)
  play(() => {
    coordinator = busy_week().coordinator
    wait(24h * 7)
    tab = coordinator.open_tab("/plan")
    var too_wide = List<Int>()
    for width in [320, 360, 430, 667, 844, 932, 1280] {
      tab.resize(width, 740)
      expect tab.count(css("#offers tbody tr")) == 3 and tab.count(css("#past tbody tr")) == 1
      if tab.overflows_horizontally(css(":is(#offers, #past) .data-table")) { too_wide.push(width) }
    }

    expect too_wide == []
  })
}

test "usual numbers fit a phone, held either way" {
  set_time_limit(2m)
  play(() => {
    Cast { coordinator, volunteer, .. } = busy_week()
    volunteer.send(Server.volunteers.set_usual(2))
    rename(volunteer, long_name)
    wait(24h * 14)
    screens: List<(TestClient, Text)> = [(volunteer, "/volunteer"), (coordinator, "/plan")]
    var too_wide = List<Text>()
    for (person, address) in screens {
      tab = person.open_tab(address)
      for width in [320, 360, 430, 667, 844, 932, 1280] {
        tab.resize(width, 740)
        expect tab.count(css(".offer .badge, #offers td", text: "2, usual")) == 2
        if tab.overflows_horizontally(
          css("html, .offer :is(p, .segmented, button), #offers :is(.data-table, td)")
        ) {
          too_wide.push("{address} at {width}")
        }
      }
    }

    expect too_wide == []
  })
}

test "a family's name of 100 unbroken letters fits a phone" {
  play(() => {
    (coordinator, name) = (signed_in("admin"), "W".repeat(100))
    family = settle(coordinator, "Ada", Household { ..households[0], name })
    id = listed_family(coordinator, name).id
    screens: List<(TestClient, Text)> = [(family, "/family"), (coordinator, "/members/{id}")]
    var too_wide = List<Text>()
    for (person, address) in screens {
      tab = person.open_tab("/")
      tab.resize(360, 740)
      tab.visit(address)
      if tab.overflows_horizontally(css("html")) { too_wide.push(address) }
    }

    expect too_wide == []
  })
}

const long_name = "W".repeat(100)

fn rename(person: TestClient, name: Str) {
  _ = person.send(Server.account.rename(Edit.of(person.send(Server.account.me()).name, name)))
}

// Everyone has the longest name that's allowed, and it's in every place where one can be shown.
fn week_of_long_names() -> Cast {
  coordinator = signed_in("admin")
  household = Household { ..households[0], name: long_name, neighborhood: "W".repeat(60) }
  family = settle(coordinator, "Ada", household)
  (priya, tom) =
    (offering_volunteer(coordinator, "Priya", 2), offering_volunteer(coordinator, "Tom", 2))
  confirm_week(coordinator)
  for person in [copy coordinator, copy family, copy priya, copy tom] { rename(person, long_name) }

  taking = taking_chore(coordinator, long_name, :meal, "2027-03-01")
  tom.send(taking)
  turn_away_first(family)
  rename(tom, "M".repeat(100))
  priya.send(taking)
  change_date(family, "2027-02-25")
  Cast { coordinator, family, volunteer: priya }
}

// A name that's cut off, or has to be scrolled to, doesn't fit either.
fn fits(tab: BrowserTab) -> Bool {
  not tab.overflows_horizontally(
    css("html, main :is(hgroup, p, .visit, .list > li, td, .card, .data-table), #turned-away small")
  )
}

test "the longest names fit every screen and dialog, on a phone and on a laptop" {
  set_time_limit(2m)
  play(() => {
    Cast { coordinator, family, volunteer } = week_of_long_names()
    (id, visit) = (listed_family(coordinator, long_name).id, "Bring a meal for {long_name}")
    stranger = joined("Ben")
    rename(stranger, long_name)

    // Each has the buttons that open a dialog with a name in it.
    screens: List<(TestClient, Text, List<Text>)> = [
      (stranger, "/", []),
      (coordinator, "/plan", []),
      (coordinator, "/members", [css("#families .decision button")]),
      (coordinator, "/members/{id}", []),
      (coordinator, "/people", ["Disable Priya@example.com"]),
      (family, "/account", []),
      (family, "/family/details", []),
      (family, "/family", ["Turn away {long_name}: {visit}", "Take back {long_name}"]),
      (volunteer, "/volunteer", ["Change day: {visit}", "Do the laundry for {long_name}"]),
    ]
    var too_wide = List<Text>()
    for (person, address, buttons) in screens {
      tab = person.open_tab("/")
      for width in [360, 1280] {
        tab.resize(width, 740)
        tab.visit(address)
        if not fits(tab) { too_wide.push("{address} at {width}") }
        for i, button in buttons {
          tab.click(button)
          if tab.overflows_horizontally(css("dialog")) {
            too_wide.push("dialog {i} of {address} at {width}")
          }

          tab.press("escape")
        }
      }

      tab.close()
    }

    expect too_wide == []
  })
}

test "the longest names fit what Monday remembers of last week" {
  set_time_limit(2m)
  play(() => {
    Cast { coordinator, family, .. } = week_of_long_names()
    family.send(Server.hard_weeks.say(date("2027-03-01"), true))
    wait(24h * 7)
    office = coordinator.open_tab("/plan")
    office.resize(360, 740)
    expect office.is_visible("Hard last week") and fits(office)
    home = family.open_tab("/family")
    home.resize(360, 740)
    expect home.texts(css("#earlier-volunteers strong")) == [long_name] and fits(home)
  })
}

// Finds each button in a screen's content with the Tab key. A table's own are left out.
fn buttons_on(tab: BrowserTab) -> List<Text> {
  buttons: Text = "main button:enabled:not(th *, :is(#families, #volunteers) :not(td *))"
  count = tab.texts(css(buttons)).size
  var labels = List<Text>()
  for _ in 0..100 {
    if labels.size == count { break }
    tab.press("tab")
    if tab.count(css("{buttons}:focus")) == 0 { continue }
    label = tab.name_of(css(":focus"))
    if not labels.has(label) { labels.push(label) }
  }

  expect labels.size == count
  labels
}

// A canceled visit can't be brought back, so a slip of the finger must never be enough.
test "no button cancels a visit or removes anyone without asking" {
  set_time_limit(3m)
  play(() => {
    Trio { cat, ann, wes } = with_meals_on(["2027-03-01"])
    wes.send(Server.visits.mark_done(first_visit(wes)))
    wait(24h * 7)
    offer_this_week(wes, 1)
    confirm_week(cat)
    wes.send(taking_chore(cat, "ann", :meal, "2027-03-10"))
    id = listed_family(cat, "ann").id
    screens: List<(TestClient, List<Text>)> = [
      (cat, ["/plan", "/members", "/members/{id}", "/allowance", "/people"]),
      (wes, ["/volunteer"]),
      (ann, ["/family", "/family/details", "/account"]),
    ]
    for (person, addresses) in screens {
      for address in addresses {
        tab = person.open_tab(address)
        for label in buttons_on(tab) {
          tab.visit(address)
          if tab.count(role(:button, label)) == 0 { continue }  // An earlier press has removed it.
          tab.click(role(:button, label))
          expect cat.send(Server.visits.this_week())[0].visit.progress is :planned
          expect ann.send(Server.account.me()).family == :active
          expect wes.send(Server.account.me()).volunteer == :active
        }

        tab.close()
      }
    }
  })
}
