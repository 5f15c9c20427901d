// A canceled visit can't be brought back, so a slip of the finger must never be enough.
import test_tabs { BrowserTab, css, role }
import server/scenarios { TestClient, wait }
import ./account
import ./helpers {
  Trio, confirm_week, first_visit, listed_family, offer_this_week, taking_chore, with_meals_on,
}
import ./main { play }
import ./visits

with scenarios, test_tabs

// Finds each button in a screen's content with the Tab key. A table's own are left out.
fn buttons_on(tab: BrowserTab) -> List<Text> {
  buttons: Text = "main button:enabled:not(th *, :is(#families, #volunteers) :not(td *))"
  count = tab.texts(css(buttons)).size
  var labels = List<Text>()
  for _ in 0..100 {
    if labels.size == count { break }
    tab.press("tab")
    if tab.count(css("{buttons}:focus")) == 0 { continue }
    label = tab.name_of(css(":focus"))
    if not labels.has(label) { labels.push(label) }
  }

  expect labels.size == count
  labels
}

test "no button cancels a visit or removes anyone without asking" {
  set_time_limit(3m)
  play(() => {
    Trio { cat, ann, wes } = with_meals_on(["2027-03-01"])
    wes.send(Server.visits.mark_done(first_visit(wes)))
    wait(24h * 7)
    offer_this_week(wes, 1)
    confirm_week(cat)
    wes.send(taking_chore(cat, "ann", :meal, "2027-03-10"))
    id = listed_family(cat, "ann").id
    screens: List<(TestClient, List<Text>)> = [
      (cat, ["/plan", "/members", "/members/{id}", "/allowance", "/people"]),
      (wes, ["/volunteer"]),
      (ann, ["/family", "/family/details", "/account"]),
    ]
    for (person, addresses) in screens {
      for address in addresses {
        tab = person.open_tab(address)
        for label in buttons_on(tab) {
          tab.visit(address)
          if tab.count(role(:button, label)) == 0 { continue }  // An earlier press has removed it.
          tab.click(role(:button, label))
          expect cat.send(Server.visits.this_week())[0].visit.progress is :planned
          expect ann.send(Server.account.me()).family == :active
          expect wes.send(Server.account.me()).volunteer == :active
        }

        tab.close()
      }
    }
  })
}
