// Follows "Run a first week" in README.md, so change the two together.
import test_tabs { BrowserTab, css, open_tab }
import server/scenarios { checkpoint }
import ./helpers { Inboxes, day_old, mailed_code, sign_in_by_form }
import ./main { play }

with scenarios, test_tabs

fn join_by_form(tab: BrowserTab, name: Str) {
  tab.click("Create an account")
  tab.type("Email", "{name.lower_ascii()}@example.com")
  tab.type("Name", name)
  tab.type("Password", "a-password")
  since = checkpoint()
  tab.click("Join")
  tab.type("Code", mailed_code(name, since))
  tab.click("Join")
}

fn switch_to(tab: BrowserTab, name: Str) {
  tab.click("Sign out")
  sign_in_by_form(tab, name, "a-password")
}

test "a first week goes as README.md says" {
  set_time_limit(2m)
  play(() => {
    tab = open_tab("/")
    join_by_form(tab, "Ann")
    tab.click(css("strong", text: "We have a new baby"))
    tab.type("Family name", "The Okafors")
    tab.type("Baby's arrival date", day_old)
    tab.click("Sign up")
    expect tab.has_text(css(".alert"), "welcome you soon")
    tab.click("Add Bring a meal")
    tab.type("Address", "14 Alder Row")
    tab.click("Save notes")

    tab.click("Sign out")
    join_by_form(tab, "Wes")
    tab.click(css("strong", text: "I'd like to volunteer"))
    expect tab.has_text(css(".alert"), "welcome you soon")

    switch_to(tab, "admin")
    expect tab.texts(css("nav .badge")) == ["2"]
    tab.click(css("nav a[href='/members']"))
    expect tab.texts(css("tbody .badge")) == ["Waiting", "Waiting"]
    for name in ["The Okafors", "Wes"] { tab.click("Welcome {name}") }
    expect tab.texts(css("tbody .badge")) == ["In the group", "In the group"]

    switch_to(tab, "wes")
    tab.click("1 visit this week")
    expect tab.count(css(".open-chore")) == 0

    switch_to(tab, "admin")
    var inboxes = Inboxes()
    expect tab.is_visible("The plan has 1 visit for you to confirm.")
    tab.click("Confirm the visits")
    expect inboxes.news() == ["wes: 1 chore is open to you."]

    switch_to(tab, "wes")
    for button in ["Bring a meal for The Okafors", "Today", "I'll do it"] { tab.click(button) }
    expect tab.texts(css(".notes p")) == ["14 Alder Row"]
    expect inboxes.new_mail().map(it => it.header("subject")) == ["A volunteer is coming"]
    tab.click("Mark done: Bring a meal for The Okafors")
    expect tab.texts(css(".visit .badge, .notes p")) == ["Done"]

    switch_to(tab, "ann")
    expect tab.texts(css(".visit .badge")) == ["Done"]
    switch_to(tab, "admin")
    expect tab.is_visible("1 done")
  })
}
