// Scenes read people's mail through `Inboxes`.
import calls { Edit }
import time
import server/scenarios { Checkpoint, OutgoingCall, TestClient, checkpoint, wait }
import ./board { hungry_family }
import ./notes { NoteFields }

with scenarios

const secrets = NoteFields { address: "14 Alder Row", phone: "555 0142", text: "Key under the mat" }

// A family in the group that has listed a meal, and has notes which no mail may have.
pub fn family_with_notes(coordinator: TestClient, name: Str) -> TestClient {
  family = hungry_family(coordinator, name)
  _ = family.send(Server.notes.save(Edit.of(NoteFields {}, secrets)))
  family
}

// Waits until this time in UTC, on this day of March 2027.
pub fn wait_until(day: Int, clock: Str) {
  moment = time.parse("2027-03-{day.zero_pad(2)}T{clock}:00Z") else panic("that isn't a time")
  wait(Duration.from_ms(moment.ms() - checkpoint().at))
}

pub data Inboxes { since: Checkpoint }

// Lets earlier mail arrive first, and leaves it out.
pub fn Inboxes.new() -> Inboxes {
  wait(2s)
  Inboxes { since: checkpoint() }
}

// Returns the mail that has come since the last look, by reader and then in the order that it came.
pub fn Inboxes.new_mail(edit self) -> List<OutgoingCall> {
  wait(2s)
  arrived = @since.outgoing_calls("MAIL")
  @since = checkpoint()
  for one in arrived {
    expect not [secrets.address, secrets.phone, secrets.text].any(it => one.contains(it))
    expect one.contains("https://app.example/") and not one.header("to").has(',')
  }

  arrived.sorted_by(reader_of)
}

pub fn reader_of(one: OutgoingCall) -> Text { Text(one.header("to").cut('@').0) }

// The same, with each mail as its reader's name and its sentences.
pub fn Inboxes.news(edit self) -> List<Text> {
  @new_mail().map(one => {
    sentences = one.body.lines().filter(it => not (it.is_blank() or it.contains("https://")))
    "{reader_of(one)}: {sentences.join(" ")}"
  })
}
