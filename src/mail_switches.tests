import test_tabs { BrowserTab }
import server/scenarios { kill, start }
import ./helpers { joined }
import ./main { play }

with scenarios

fn switches_in(tab: BrowserTab) -> (Bool, Bool) {
  (tab.is_checked("Mail about changes"), tab.is_checked("The morning mail"))
}

test "both kinds of mail start on, and each person switches their own" with test_tabs {
  play(() => {
    (ann, bo) = (joined("ann"), joined("bo"))
    tab = ann.open_tab("/account")
    expect switches_in(tab) == (true, true)
    tab.click("Mail about changes")
    expect ann.send(Server.mail_switches.mine()) == Switches { changes: false, morning: true }

    tab.click("The morning mail")
    tab.click("Mail about changes")
    tab.close()
    kill()
    start([])
    expect switches_in(ann.open_tab("/account")) == (true, false)
    expect switches_in(bo.open_tab("/account")) == (true, true)
  })
}
