// Controls that save as they're changed, on a connection that's slow or down.
import test_server { NetworkMode }
import test_tabs { BrowserTab, css }
import server/scenarios { TestClient, wait }
import ./families
import ./helpers {
  confirm_week, day_old, hungry_family, listed_family, offering_volunteer, open_to, signed_in,
}
import ./main { play }
import ./state

with scenarios, test_tabs

const how_many = "How many visits would you like?"

// Returns Ann and Wes, with four visits confirmed for her.
fn with_four_open() -> (TestClient, TestClient) {
  cat = signed_in("admin")
  (ann, wes) = (hungry_family(cat, "ann", day_old), offering_volunteer(cat, "wes", 4))
  confirm_week(cat)
  (ann, wes)
}

fn most_visits(family: TestClient) -> state.VisitCount? {
  family.send(Server.families.mine()).wishes.most_visits
}

test "a family takes back a slip in how many visits it would like, before the reply has come" {
  play(() => {
    (ann, wes) = with_four_open()
    tab = ann.open_tab("/family")
    tab.set_network(:late_reply(3s))
    tab.type(how_many, "No more than 1 a week")
    expect tab.value(how_many) == "1"
    wait(1s)
    tab.type(how_many, "As many as we can have")
    expect tab.value(how_many) == ""
    wait(5s)
    expect tab.value(how_many) == "" and most_visits(ann) is none and open_to(wes) == "ann 4"
  })
}

test "three presses of Down ask for three visits, though each reply is slower than the next press" {
  play(() => {
    (ann, _) = with_four_open()
    tab = ann.open_tab("/family")
    tab.focus(how_many)
    for count in 1..=3 {
      tab.set_network(:late_reply(400ms))
      tab.press("down")
      for _ in 0..3 {
        expect tab.value(how_many) == "{count}"
        wait(100ms)
      }
    }

    wait(2s)
    expect tab.value(how_many) == "3" and most_visits(ann) == 3
  })
}

test "if how many visits can't be saved, the page says so and shows what is" {
  play(() => {
    (ann, _) = with_four_open()
    ann.send(Server.families.set_most_visits(2))
    tab = ann.open_tab("/family")
    tab.set_network(:offline)
    tab.type(how_many, "As many as we can have")
    expect tab.value(how_many) == ""
    wait(1m)
    expect tab.value(how_many) == "2" and most_visits(ann) == 2
    expect tab.count(css("#notices"), showing: "reach") == 1
  })
}

// `values` has two choices for a list, and nothing for a switch.
data Control { label: Text, values: List<Text> = [] }

fn Control.shown(self, tab: BrowserTab) -> Text {
  if @values.is_empty() { "{tab.is_checked(@label)}" } else { tab.value(@label) }
}

// Changes it to whatever it isn't showing, and returns what it should then show.
fn Control.flip(self, tab: BrowserTab) -> Text {
  if @values.is_empty() {
    next = not tab.is_checked(@label)
    tab.click(@label)
    return "{next}"
  }

  next = @values[if @shown(tab) == @values[0] { 1 } else { 0 }]
  tab.type(@label, next)
  next
}

// This leaves out a table's own list for sorting, which saves nothing.
const saved_at_once = ":is(select, [role=switch]):not(form *, .data-table :not(td *))"

// A list or a switch that's added to one of these screens fails this test until it's listed here.
test "every list and switch shows each choice at once, and saves the last" {
  set_time_limit(3m)
  trouble = each(NetworkMode.late_reply(3s), :late_request(3s), :lost_reply(1))
  presses = each(2, 3)
  play(() => {
    (ann, _) = with_four_open()
    cat = signed_in("admin")
    screens: List<(TestClient, Text, List<Control>)> = [
      (
        ann,
        "/family",
        [
          Control { label: how_many, values: ["", "1"] },
          Control { label: "Pause our visits for now" },
          Control { label: "We're having a hard week" },
        ],
      ),
      (
        ann,
        "/account",
        [Control { label: "Mail about changes" }, Control { label: "The morning mail" }],
      ),
      (cat, "/plan", [Control { label: "Extra visits for ann", values: ["0", "1"] }]),
      (cat, "/members/{listed_family(cat, "ann").id}", [Control { label: "Pause their visits" }]),
    ]
    for (person, address, controls) in screens {
      tab = person.open_tab(address)
      expect tab.count(css(saved_at_once)) == controls.size
      for control in controls {
        tab.set_network(trouble)
        var chosen = ""
        for _ in 0..presses {
          chosen = control.flip(tab)
          expect control.shown(tab) == chosen
          wait(500ms)
        }

        for _ in 0..5 {
          expect control.shown(tab) == chosen
          wait(1s)
        }

        tab.reload()
        expect control.shown(tab) == chosen
      }

      tab.close()
    }
  })
}
