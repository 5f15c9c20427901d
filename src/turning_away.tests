import calls { Edit }
import test_tabs { css }
import server/scenarios { TestClient }
import ./board { confirmed_group }
import ./group { listed_family }
import ./main { play }
import ./families
import ./visits { first_visit }

with scenarios

// Turns away the volunteer of the first visit on the family's page.
pub fn turn_away_first(family: TestClient) {
  family.send(Server.turning_away.turn_away(family.send(Server.visits.to_us())[0].visit.id))
}

fn turned_away_by(family: TestClient) -> List<TurnedAway> {
  family.send(Server.families.mine()).turned_away
}

test "a family turns a volunteer away from a visit, and later takes them back" with test_tabs {
  play(() => {
    group = confirmed_group()
    for family in ["ann", "bo"] { group.vic.send(group.taking(family, :meal)) }
    group.wes.send(group.taking("ann", :laundry))
    home = group.ann.open_tab("/family")
    expect home.count(css("#turned-away")) == 0
    home.click("Turn away vic: Bring a meal for ann")
    home.click("Turn them away")
    expect home.texts(css("#turned-away li > div > *")) == ["vic"]
    expect not home.is_visible("Turn away vic: Bring a meal for ann")

    visits = group.admin.send(Server.visits.this_week())
    expect visits.map(it => "{it.volunteer} {it.family} {it.visit.progress.name}")
      == ["vic bo planned", "wes ann planned", "vic ann canceled"]

    _ = group.vic.send(Server.account.rename(Edit.of("vic", "wes")))
    office = group.admin.open_tab("/members/{listed_family(group.admin, "ann").id}")
    expect office.texts(css("#turned-away li > div > *")) == ["vic", "Now goes by wes"]
    expect office.count(css("#turned-away button")) == 0

    home.click("Take back vic")
    home.click("Take them back")
    expect home.count(css("#turned-away")) == 0
  })
}

test "only the family can turn its volunteer away, or take them back" {
  play(() => {
    group = confirmed_group()
    group.vic.send(group.taking("ann", :meal))
    turning = Server.turning_away.turn_away(first_visit(group.vic).value.id)
    others = [copy group.vic, copy group.bo, copy group.admin]
    for person in others { expect person.send(turning) fails e and e.kind is :not_found }
    expect not group.admin.send(Server.visits.this_week())[0].may_turn_away

    group.ann.send(turning)
    taking_back = Server.turning_away.take_back(turned_away_by(group.ann)[0].id)
    for person in others {
      expect person.send(taking_back) fails e and e.kind is :not_found
    }

    expect turned_away_by(group.ann).map(it => it.name) == ["vic"]
    expect turned_away_by(group.bo).is_empty()
  })
}
