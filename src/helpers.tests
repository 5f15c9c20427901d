// The helpers that scenes share. One that only a single file needs stays in that file. `play`,
// which runs a scene, is in main.tests. Every scene begins at 9:00 UTC on Monday, March 1, 2027.
import calls { Edit, Seen }
import test_tabs { BrowserTab, css }
import time
import server/scenarios {
  Checkpoint, OutgoingCall, Reply, TestClient, anonymous, as_user, becomes_true, checkpoint,
  last_as_reply, wait,
}
import ../share/chores { Chore }
import ../share/joining { anyone_may_join }
import ./account
import ./allowance
import ./board
import ./families
import ./group { FamilyEntry }
import ./notes { NoteFields }
import ./people
import ./plan
import ./reset
import ./roles { Role }
import ./state { FamilyDetails, OfferedVisits }
import ./turning_away
import ./visits { SeenVisit }
import ./volunteers

// ## Dates

pub fn date(text: Str) -> time.Date { time.Date.parse(text) else panic("that isn't a date") }

// Waits until this time in UTC, on this day of March 2027.
pub fn wait_until(day: Int, clock: Str) {
  moment = time.parse("2027-03-{day.zero_pad(2)}T{clock}:00Z") else panic("that isn't a time")
  wait(Duration.from_ms(moment.ms() - checkpoint().at))
}

// ## Accounts

// `Server.FILE.NAME(…)` makes the call that the page would. A client's `send` sends it and returns
// the result, or fails as it would on the page. `post_call` returns the whole reply.
pub fn joined(name: Str) -> TestClient {
  if not anyone_may_join { return invited(name).0 }
  since = checkpoint()
  _ = post_join(name, none)
  as_user(name).with_login(post_join(name, mailed_code(name, since)))
}

pub fn post_join(name: Str, code: Text?) -> Reply {
  anonymous().post_call(Server.account.join(name, "{name}@example.com", "a-password", code))
}

// Returns the code in the newest mail to them, which starts with that or with a link that ends in
// it.
pub fn mailed_code(name: Str, since: Checkpoint) -> Text {
  to_them: Text = "MAIL {name.lower_ascii()}@example.com"
  expect becomes_true(20s, () => not since.outgoing_calls(to_them).is_empty())
  line = copy last_as_reply(since.outgoing_calls(to_them)).body.lines()[0]
  Text(line.cut('#').1 else line)
}

// The settings in `play` add an admin, who is `signed_in("admin")`.
pub fn signed_in(name: Str) -> TestClient {
  signing_in = Server.account.sign_in("{name}@example.com", "a-password")
  as_user(name).with_login(anonymous().post_call(signing_in))
}

// Returns someone whom the admin has invited, and their account's id.
pub fn invited(name: Str, role: Role = :member) -> (TestClient, Text) {
  (admin, since) = (signed_in("admin"), checkpoint())
  admin.send(Server.people.invite(name, "{name}@example.com", role))
  anonymous().send(Server.reset.set_password(mailed_code(name, since), "a-password"))
  (signed_in(name), id_of(admin, name))
}

pub fn id_of(staff: TestClient, name: Str) -> Text {
  everyone = staff.send(Server.people.list())
  copy (everyone.first_where(it => it.email == "{name}@example.com") else panic("not listed")).id
}

pub fn sign_in_by_form(tab: BrowserTab, name: Str, password: Str) {
  tab.type("Email", "{name}@example.com")
  tab.type("Password", password)
  tab.click("Sign in")
}

// ## Families

// Arrival dates, by the baby's age as a scene begins. They're allowed four visits, three and one.
pub const day_old = "2027-02-28"
pub const three_weeks_old = "2027-02-08"
pub const ten_weeks_old = "2026-12-21"

pub fn details_of(name: Str, arrival: Str) -> FamilyDetails {
  FamilyDetails { name, neighborhood: "Hillside", arrival: date(arrival) }
}

pub fn listed_family(coordinator: TestClient, name: Str) -> FamilyEntry {
  listed = coordinator.send(Server.group.roster()).families
  listed.first_where(it => it.details.name == name) else panic("not listed")
}

pub fn decide_on_family(coordinator: TestClient, name: Str, is_in: Bool) {
  coordinator.send(Server.group.decide_family(Seen.of(listed_family(coordinator, name)), is_in))
}

// Someone who has signed up as a family, and whom the coordinator has welcomed.
pub fn welcomed_family(coordinator: TestClient, name: Str, arrival: Str) -> TestClient {
  family = joined(name)
  family.send(Server.families.sign_up(details_of(name, arrival)))
  decide_on_family(coordinator, name, true)
  family
}

// A family in the group that would welcome a meal, and then laundry.
pub fn asking_family(coordinator: TestClient, name: Str, arrival: Str) -> TestClient {
  family = welcomed_family(coordinator, name, arrival)
  for chore in [Chore.meal, Chore.laundry] { family.send(Server.families.place_chore(chore, none)) }
  family
}

// A family in the group that would only welcome a meal.
pub fn hungry_family(coordinator: TestClient, name: Str, arrival: Str) -> TestClient {
  family = welcomed_family(coordinator, name, arrival)
  family.send(Server.families.place_chore(:meal, none))
  family
}

pub fn change_date(family: TestClient, arrival: Str) {
  saved = family.send(Server.families.mine()).details
  changed = FamilyDetails { ..saved, arrival: date(arrival) }
  _ = family.send(Server.families.change_details(Edit.of(saved, changed)))
}

const secrets = NoteFields { address: "14 Alder Row", phone: "555 0142", text: "Key under the mat" }

// A family in the group that has listed a meal, and has notes which no mail may have.
pub fn family_with_notes(coordinator: TestClient, name: Str, arrival: Str) -> TestClient {
  family = hungry_family(coordinator, name, arrival)
  _ = family.send(Server.notes.save(Edit.of(NoteFields {}, secrets)))
  family
}

pub fn writing(text: Str) -> calls.ExportCall<NoteFields> {
  Server.notes.save(Edit.of(NoteFields {}, NoteFields { text }))
}

// Returns the text of a family's notes, or none if this person may not read them.
pub fn notes_seen_by(person: TestClient, coordinator: TestClient, family: Str) -> Text? {
  person.send(Server.notes.of_family(listed_family(coordinator, family).id))?.text
}

// ## Volunteers

pub fn decide_on_volunteer(coordinator: TestClient, name: Str, is_in: Bool) {
  listed = coordinator.send(Server.group.roster()).volunteers
  entry = listed.first_where(it => it.name == name) else panic("not listed")
  coordinator.send(Server.group.decide_volunteer(Seen.of(entry), is_in))
}

pub fn welcomed_volunteer(coordinator: TestClient, name: Str) -> TestClient {
  volunteer = joined(name)
  volunteer.send(Server.volunteers.sign_up())
  decide_on_volunteer(coordinator, name, true)
  volunteer
}

pub fn offer_this_week(volunteer: TestClient, visits: Int) {
  week = volunteer.send(Server.volunteers.offers()).this_week.week
  volunteer.send(Server.volunteers.offer(week, visits))
}

pub fn offering_volunteer(coordinator: TestClient, name: Str, visits: Int) -> TestClient {
  volunteer = welcomed_volunteer(coordinator, name)
  offer_this_week(volunteer, visits)
  volunteer
}

pub fn usual_volunteer(coordinator: TestClient, name: Str, visits: OfferedVisits) -> TestClient {
  volunteer = welcomed_volunteer(coordinator, name)
  volunteer.send(Server.volunteers.set_usual(visits))
  volunteer
}

// Has the parent whose account is `name` volunteer as well.
pub fn offer_as_parent(coordinator: TestClient, parent: TestClient, name: Str, visits: Int) {
  parent.send(Server.volunteers.sign_up())
  decide_on_volunteer(coordinator, name, true)
  offer_this_week(parent, visits)
}

// ## Plans and visits

// Returns a text such as "ann 2, bo 1".
pub fn proposed_visits(coordinator: TestClient) -> Text {
  families = coordinator.send(Server.plan.this_week()).families
  families.map(family => "{family.name} {family.proposed}").join(", ")
}

pub fn confirm_week(coordinator: TestClient) {
  coordinator.send(Server.plan.confirm(Seen.of(coordinator.send(Server.plan.this_week()).proposal)))
}

// Returns the volunteer's board as a text such as "ann 2, bo 1".
pub fn open_to(volunteer: TestClient) -> Text {
  families = volunteer.send(Server.board.open_chores()).families
  families.map(family => "{family.name} {family.chores.size}").join(", ")
}

// The call for a volunteer to send. The coordinator only looks up the family's id.
pub fn taking_chore(
  coordinator: TestClient,
  family: Str,
  chore: Chore,
  day: Str,
) -> calls.ExportCall<()> {
  Server.board.take_chore(listed_family(coordinator, family).id, chore, date(day))
}

pub const not_open =
  "That chore isn't open. Someone may have just taken it, or the plan has changed."

pub fn first_visit(volunteer: TestClient) -> Seen<SeenVisit> {
  Seen.of(volunteer.send(Server.visits.to_make())[0].visit)
}

// Returns the family's visits this week, each as a text such as "2027-03-03 planned".
pub fn visits_to(family: TestClient) -> List<Text> {
  family.send(Server.visits.to_us()).map(it => "{it.visit.day} {it.visit.progress.name}")
}

// Turns away the volunteer of the first visit on the family's page.
pub fn turn_away_first(family: TestClient) {
  family.send(Server.turning_away.turn_away(family.send(Server.visits.to_us())[0].visit.id))
}

// ## Groups to start from

pub data Group {
  admin: TestClient,
  ann: TestClient,
  bo: TestClient,
  vic: TestClient,
  wes: TestClient,
}

// Vic and Wes have offered two visits each, and two are confirmed for each of Ann and Bo.
pub fn confirmed_group() -> Group {
  admin = signed_in("admin")
  (ann, bo) = (asking_family(admin, "ann", "2027-02-26"), asking_family(admin, "bo", "2027-02-15"))
  (vic, wes) = (offering_volunteer(admin, "vic", 2), offering_volunteer(admin, "wes", 2))
  confirm_week(admin)
  Group { admin, ann, bo, vic, wes }
}

// Cat is the one coordinator. Her account is the first admin's, so her mail goes to "admin".
pub data Trio { cat: TestClient, ann: TestClient, wes: TestClient }

// Wes has taken a meal for Ann on each of these days, and has no visit to spare.
pub fn with_meals_on(days: [Str]) -> Trio {
  cat = signed_in("admin")
  (ann, wes) = (family_with_notes(cat, "ann", day_old), offering_volunteer(cat, "wes", days.size))
  confirm_week(cat)
  for day in days { wes.send(taking_chore(cat, "ann", :meal, day)) }
  Trio { cat, ann, wes }
}

// ## Pages

// Opens a page, reads what matches the selector, and closes it again.
pub fn texts_at(person: TestClient, address: Str, selector: Str) -> List<Text> {
  tab = person.open_tab(address)
  shown = tab.texts(css(selector))
  tab.close()
  shown
}

// Returns how many of this kind of mark each of the first rows has.
pub fn marks(tab: BrowserTab, kind: Str, rows: Size) -> List<Int> {
  List.filled_by(rows, row => tab.count(css("#rounds tr[aria-rowindex='{row + 2}'] .mark.{kind}")))
}

// ## Mail

pub data Inboxes { since: Checkpoint }

// Lets earlier mail arrive first, and leaves it out.
pub fn Inboxes.new() -> Inboxes {
  wait(2s)
  Inboxes { since: checkpoint() }
}

// Returns the mail that has come since the last look, by reader and then in the order that it came.
pub fn Inboxes.new_mail(edit self) -> List<OutgoingCall> {
  wait(2s)
  arrived = @since.outgoing_calls("MAIL")
  @since = checkpoint()
  for one in arrived {
    expect not [secrets.address, secrets.phone, secrets.text].any(it => one.contains(it))
    expect one.contains("https://app.example/") and not one.header("to").has(',')
  }

  arrived.sorted_by(reader_of)
}

// The same, with each mail as its reader's name and its sentences.
pub fn Inboxes.news(edit self) -> List<Text> {
  @new_mail().map(one => {
    sentences = one.body.lines().filter(it => not (it.is_blank() or it.contains("https://")))
    "{reader_of(one)}: {sentences.join(" ")}"
  })
}

pub fn reader_of(one: OutgoingCall) -> Text { Text(one.header("to").cut('@').0) }

// ## Secrets

// two_worlds can't make up arguments for these.
pub fn make_awkward_calls(outsiders: [TestClient]) {
  for outsider in outsiders {
    _ = outsider.post_call(Server.allowance.set_zone(calls.Edit.of("UTC", "Asia/Tokyo")))
    _ = outsider.post_call(Server.families.set_most_visits(2))
    _ = outsider.post_call(Server.volunteers.set_usual(2))
  }
}
