import test_tabs { BrowserTab, css }
import server/scenarios { wait }
import ./families
import ./helpers {
  confirmed_group, decide_on_volunteer, details_of, joined, listed_family, signed_in, taking_chore,
  welcomed_family, welcomed_volunteer, writing,
}
import ./main { play }
import ./people
import ./volunteers

with scenarios

test "a volunteer waits to be welcomed, and can be removed" with test_tabs {
  play(() => {
    vic = joined("vic").open_tab("/")
    vic.click("Sign up to volunteer")
    expect vic.has_text(css(".alert"), "welcome you soon")

    office = signed_in("admin").open_tab("/members")
    expect office.texts(css("nav .badge")) == ["1"]
    office.click("Welcome vic")
    expect office.count(css("nav .badge")) == 0
    expect scenarios.becomes_true(5s, () => vic.count(css(".alert")) == 0)

    office.click("Remove vic")
    office.click("Remove")
    expect scenarios.becomes_true(5s, () => vic.has_text(css("main"), "aren't in the group"))
  })
}

test "the list has waiting families first, and then the newest babies" with test_tabs {
  play(() => {
    admin = signed_in("admin")
    _ = welcomed_family(admin, "ann", "2027-02-01")
    _ = welcomed_family(admin, "bo", "2027-03-20")
    joined("cy").send(Server.families.sign_up(details_of("cy", "2027-01-11")))
    expect admin.open_tab("/members").texts(css("#families tbody td:not(:last-child)")) == [
      "cy", "cy@example.com", "7 weeks old · Jan 11, 2027", "Waiting",
      "bo", "bo@example.com", "Due Mar 20", "In the group",
      "ann", "ann@example.com", "4 weeks old · Feb 1, 2027", "In the group",
    ]
  })
}

test "nobody can welcome themselves, or sign up again after being removed" {
  play(() => {
    admin = signed_in("admin")
    vic = welcomed_volunteer(admin, "vic")
    decide_on_volunteer(admin, "vic", false)
    entry = admin.send(Server.group.roster()).volunteers[0]
    expect vic.send(Server.group.decide_volunteer(Seen.of(entry), true)) fails e
      and e.kind is :forbidden

    ann = welcomed_family(admin, "ann", "2027-02-01")
    expect ann.send(Server.group.decide_family(Seen.of(listed_family(admin, "ann")), true)) fails e
      and e.kind is :forbidden
    expect vic.send(Server.volunteers.sign_up()) fails e and e.message.contains("already signed up")
  })
}

test "disabling an account takes it out of the group, whatever an older screen says" {
  play(() => {
    admin = signed_in("admin")
    welcomed_family(admin, "ann", "2027-02-01").send(Server.volunteers.sign_up())
    seen = listed_family(admin, "ann")
    admin.send(Server.people.set_disabled(seen.id, true))
    expect admin.send(Server.group.decide_family(Seen.of(seen), true)) fails e
      and e.code == "changed_elsewhere"
    roster = admin.send(Server.group.roster())
    expect roster.families[0].standing is :removed and roster.volunteers[0].standing is :removed

    welcoming = Server.group.decide_family(Seen.of(roster.families[0]), true)
    expect admin.send(welcoming) fails e and e.message.contains("account is disabled")
    expect decide_on_volunteer(admin, "ann", true) fails e and e.message.contains("is disabled")
    admin.send(Server.people.set_disabled(seen.id, false))
    admin.send(welcoming)
  })
}

test "a coordinator reads about a family, and pauses it so that others can go on" with test_tabs {
  play(() => {
    group = confirmed_group()
    _ = group.bo.send(writing("Away until Sunday"))
    group.vic.send(taking_chore(group.admin, "ann", :meal, "2027-03-03"))
    expect group.vic.send(taking_chore(group.admin, "ann", :laundry, "2027-03-03")) fails e
      and e.message.contains("waiting")

    tab = group.admin.open_tab("/plan")
    tab.click("bo")
    expect tab.texts(css(".chore-name, .notes p"))
      == ["Bring a meal", "Do the laundry", "Away until Sunday"]
    tab.click("Pause their visits")
    expect group.bo.send(Server.families.mine()).is_paused
    group.vic.send(taking_chore(group.admin, "ann", :laundry, "2027-03-03"))
  })
}

fn search(tab: BrowserTab, section: Str, words: Str) {
  tab.type(css("#{section} input[type=search]"), words)
  wait(2s)
}

test "a coordinator finds a family by its email address" with test_tabs {
  play(() => {
    admin = signed_in("admin")
    _ = (welcomed_family(admin, "ann", "2027-02-01"), welcomed_family(admin, "bo", "2027-02-08"))
    tab = admin.open_tab("/members")
    search(tab, "families", "bo@example.com")
    expect tab.texts(css("#families tbody strong")) == ["bo"]
  })
}

// This reads the cells from the screen, so it covers a column that's added later.
test "searching Members for anything that a row shows finds that row" with test_tabs {
  play(() => {
    admin = signed_in("admin")
    _ = (welcomed_family(admin, "ann", "2027-02-01"), welcomed_family(admin, "bo", "2027-03-20"))
    _ = (welcomed_volunteer(admin, "vic"), welcomed_volunteer(admin, "wes"))
    decide_on_volunteer(admin, "wes", false)
    joined("cy").send(Server.families.sign_up(details_of("cy", "2027-03-01")))

    tab = admin.open_tab("/members")
    var missed = List<Text>()
    for section in ["families", "volunteers"] {
      names = tab.texts(css("#{section} tbody strong"))
      expect names.size >= 2
      for i, name in names {
        search(tab, section, "")
        for cell in tab.texts(css("#{section} tbody tr:nth-child({i + 1}) > :not(:last-child)")) {
          for words in cell.split_text(" · ") {
            search(tab, section, words)
            if not tab.texts(css("#{section} tbody strong")).has(name) { missed.push(words) }
          }
        }
      }
    }

    expect missed == []
  })
}
