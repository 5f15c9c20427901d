// Letters wait in `State.outbox` until the relay has taken them. A queue's jobs run in any order,
// so each reader has just one job at a time, which sends their oldest letter.
import error
import smtp
import server/jobs
import server/mail
import server/saved_state { Tx }
import ./access
import ./account_mail
import ./letters { Letter }
import ./mail_settings { Mailer }
import ./mail_text
import ./state { database, State }

// Each job holds a reader's id.
data Deliveries {}

Deliveries is jobs.Queue { name = "deliveries" }

// Saves as much of the letter as this reader may be sent, if that's anything.
pub fn post(edit db: State, edit tx: Tx, reader_id: Str, letter: Letter) {
  claim adds_only(old db, db, (id, saved) => id == reader_id and letters.is_part_of(saved, letter))

  reader = tx.members.get(reader_id) else return
  allowed = access.mailable(db, reader, letter) else return
  db.outbox.insert((reader_id, tx.new_id()), allowed)
  if Deliveries {}.count_for(tx, reader_id) == 0 {
    Deliveries {}.add(edit tx, reader_id, reader_id)
  }
}

// Nothing has changed, but for letters that pass this test. It's given each one's reader.
pub spec fn adds_only(before: State, after: State, is_allowed: fn(Text, Letter) -> Bool) -> Bool {
  identical(after, State { ..before, outbox: after.outbox })
    and (every key: (Text, Text) {
      after.outbox.row(key) == before.outbox.row(key)
        or (after.outbox.row(key) is some(saved) and is_allowed(key.0, saved))
    })
}

// Sends the letters until the server stops. It runs even if the settings are wrong, so that old
// letters are still dropped.
pub fn send_letters() {
  settings = some(account_mail.read_settings()) catch _ { none }
  Deliveries {}.run(
    database,
    :one_peer,
    job => send_oldest(settings, job.value),
    finish,
    options: jobs.Options { waits: jobs.doubling(1s, 2m), give_up: :not_ever },
  )
}

// Returns the letter's id once it's been sent or dropped. If this fails, it's called again later.
fn send_oldest(settings: (Mailer, Href)?, reader_id: Str) -> Text? {
  // A mail goes to just the address, and has just the words, that the check allowed.
  claim before mail.try_send_smtp_if(m: sent) {
    last sendable(reader_id, _) returned some((allowed_address, allowed))
      and sent.to.size == 1
      and sent.cc.is_empty()
      and sent.bcc.is_empty()
      and sent.to[0].address == smtp.Address.parse_international(allowed_address)
      and sent.subject == mail_text.subject(allowed)
      and settings is some((_, links_to))
      and sent.text == mail_text.body(allowed, links_to)
  }

  (_, id) = copy try database.state().outbox.all().under(reader_id).limit(1).keys().first()
  (address, letter) = sendable(reader_id, id) else return id
  (mailer, site_url) = settings else fail error.other("the settings for mail are wrong")
  to = smtp.Address.parse_international(address) else fail error.other("that address is bad")
  message = smtp.Mail {
    sender: smtp.Mailbox { name: "", address: mailer.sender },
    to: [smtp.Mailbox { name: "", address: to }],
    subject: mail_text.subject(letter),
    text: mail_text.body(letter, site_url),
  }

  // A relay can be slow, so this looks again just before it lets the mail go.
  verdict = mail.try_send_smtp_if(mailer.relay, id, message, () => {
    sendable(reader_id, id) == (address, letter)
  })

  // A job that was given up would strand this reader's later letters.
  if verdict is :give_up(refusal, _) { fail refusal }
  jobs.require_sent(verdict)
  id
}

// Returns the reader's address, and what they may be sent of this letter now.
fn sendable(reader_id: Str, id: Str) -> (Text, Letter)? {
  claim if result is some((address, allowed)) {
    last access.mailable(_, checked, _) returned some(passed)
      and passed == allowed
      and checked.name == address
  }

  (db, reader) = (database.state(), try database.members().get(reader_id))
  letter = try db.outbox.get((reader_id, id))
  if is_too_old(db, letter, Clock.now()) { return none }
  (reader.name, try access.mailable(db, reader, letter))
}

fn is_too_old(db: State, letter: Letter, now: Moment) -> Bool {
  if letter.morning_of is some(date) { db.today(now) > date } else { now >= letter.written + 48h }
}

fn finish(edit db: State, edit tx: Tx, reader_id: Text, finished: Text?) {
  if finished is some(id) { db.outbox.remove((reader_id, id)) }
  if db.outbox.count_under(reader_id) > 0 { Deliveries {}.add(edit tx, reader_id, reader_id) }
}
