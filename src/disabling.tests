// Disabling an account cancels visits for good, so Accounts has to say what it does.
import calls
import test_tabs { BrowserTab, css }
import server/scenarios { wait }
import ./account
import ./group
import ./helpers { Inboxes, Trio, decide_on_family, decide_on_volunteer, visits_to, with_meals_on }
import ./main { play }
import ./people
import ./volunteers

with scenarios, test_tabs

fn out_of_group(tab: BrowserTab) -> List<Text> { tab.texts(css(".out-of-group")) }

test "Disable asks first, and Enable says that they're still out of the group" {
  play(() => {
    Trio { cat, ann, wes } = with_meals_on(["2027-03-03"])
    var inboxes = Inboxes()
    office = cat.open_tab("/people")
    office.click("Disable wes@example.com")
    expect office.texts(css("dialog :is(h2, p)")) == [
      "Disable wes?",
      "This signs them out, takes them out of the group and cancels their planned visits. They won't be mailed. Enabling the account again brings back neither their place nor their visits.",
    ]
    office.click("Cancel")
    expect wes.send(Server.account.me()).volunteer == :active
    expect visits_to(ann) == ["2027-03-03 planned"] and inboxes.news() == []

    office.click("Disable wes@example.com")
    office.click(css("dialog button", text: "Disable"))
    expect wes.send(Server.account.me()) fails e and e.kind is :signed_out
    expect visits_to(ann) == ["2027-03-03 canceled"] and out_of_group(office) == []
    expect inboxes.news() == ["ann: Canceled for Wednesday, March 3: Bring a meal, with wes."]

    office.click("Enable wes@example.com")
    expect office.count(css("dialog")) == 0
    expect out_of_group(office)
      == ["Out of the group as a volunteer. You can welcome them back under Members."]
    office.click(css(".out-of-group a"))
    office.click("Welcome wes")
    office.visit("/people")
    expect out_of_group(office) == [] and visits_to(ann) == ["2027-03-03 canceled"]
  })
}

test "Accounts says whether it's their family or their volunteering that's removed" {
  play(() => {
    Trio { cat, ann, .. } = with_meals_on(["2027-03-03"])
    ann.send(Server.volunteers.sign_up())
    office = cat.open_tab("/people")
    expect out_of_group(office) == []

    decide_on_family(cat, "ann", false)
    wait(5s)
    expect office.texts(css("li:has(.out-of-group) strong")) == ["ann"]
    expect office.has_text(css(".out-of-group"), "Out of the group as a family.")
    decide_on_volunteer(cat, "ann", false)
    wait(5s)
    expect office.has_text(css(".out-of-group"), "Out of the group as a family and as a volunteer.")
  })
}

test "agreeing to Disable doesn't enable an account that someone else has just disabled" {
  play(() => {
    cat = with_meals_on(["2027-03-03"]).cat
    office = cat.open_tab("/people")
    office.click("Disable wes@example.com")
    cat.send(Server.people.set_disabled(cat.send(Server.group.roster()).volunteers[0].id, true))
    wait(5s)
    office.click(css("dialog button", text: "Disable"))
    expect office.is_visible("Enable wes@example.com")
  })
}
