// Mails a member about one mentor's offers at most once in 24 hours, since anyone can make offers
// come and go. The hours count from when the relay took a mail, and only one is queued at a time,
// so an outage can't bunch them up.
import json { Json }
import time
import server/backend { Tx }
import server/jobs
import ./conversation_mail
import ./mail_settings { Mailer }
import ./state { database, Hold, OfferMail, State }

const time_between_mails = 24h
pub const usual_subject = "A place is held for you for 72 hours"

// `until` is the offer's deadline, and `is_late` says that its mail had to wait.
data OfferNotice { member_id: Text, mentor_id: Text, until: Moment, is_late: Bool }

OfferNotice is Json { is_saved = true }

data OfferNotices {}

OfferNotices is jobs.Queue {
  name = "offer_notices"
  Value = OfferNotice
}

// Queues the mail for a new offer. If it's too soon for one, `end_quiet_time` will see to it.
pub fn announce(db: State, edit tx: Tx, member_id: Str, hold: Hold) {
  queue(db, edit tx, OfferNotice {
    member_id,
    mentor_id: hold.mentor_id,
    until: hold.until,
    is_late: false,
  })
}

fn queue(db: State, edit tx: Tx, notice: OfferNotice) {
  last = db.offer_mails.get((notice.member_id, notice.mentor_id))
  if last is some(mail) and tx.now < mail.quiet_until { return }

  pair = "{notice.member_id} {notice.mentor_id}"
  if OfferNotices {}.count_for(tx, pair) == 0 { OfferNotices {}.add(edit tx, pair, notice) }
}

// Mails the offers that had to wait, each when its time comes, until the server stops.
pub fn keep_time() {
  jobs.when_due(database, db => db.offer_mails.times(it => it.due), end_quiet_time)
}

fn end_quiet_time(edit db: State, edit tx: Tx, pair: (Text, Text)) {
  last = db.offer_mails.get(pair) else panic("a row that's due is there")
  db.offer_mails.remove(pair)

  (member_id, mentor_id) = pair
  until = open_offer_until(db, member_id, mentor_id, tx.now) else return
  if until != last.offer_until {
    queue(db, edit tx, OfferNotice { member_id, mentor_id, until, is_late: true })
  }
}

// The deadline of this mentor's offer to this member, if one awaits their answer.
fn open_offer_until(db: State, member_id: Str, mentor_id: Str, now: Moment) -> Moment? {
  (_, wait) = try db.waits.find(it => it.held_pair, (member_id, mentor_id))
  until = try wait.hold?.until
  if wait.has_offer() and now < until { until } else { none }
}

// Runs until the server stops.
pub fn send_queued(mailer: Mailer) {
  OfferNotices {}.run(database, :one_peer, job => send(mailer, job), record)
}

// Returns whether it was sent.
fn send(mailer: Mailer, job: jobs.Job<OfferNotice>) -> Bool {
  OfferNotice { member_id, mentor_id, until, is_late } = job.value
  if is_late and open_offer_until(database.state(), member_id, mentor_id, Clock.now()) != until {
    return false
  }

  subject = if is_late { late_subject(until) } else { usual_subject }
  conversation_mail.send(mailer, job.idempotency_key, member_id, :member, subject) catch e {
    if not job.is_last_try { fail e }

    // If the queue gave up instead, nothing would mail an offer that was made meanwhile.
    Log.line("gave up on a mail about an offer: {e}")
    return false
  }

  true
}

// A date stays true however long the mail takes to arrive.
fn late_subject(until: Moment) -> Text {
  clock = time.time_of_day(until)
  "A place is held for you until {time.date(until)} at {clock.hour.zero_pad(2)}:{clock.minute.zero_pad(2)} UTC"
}

// After a mail that didn't go, a later offer has nothing to wait for.
fn record(edit db: State, edit tx: Tx, notice: OfferNotice, was_sent: Bool) {
  db.offer_mails.put((notice.member_id, notice.mentor_id), OfferMail {
    quiet_until: if was_sent { tx.now + time_between_mails } else { tx.now },
    offer_until: notice.until,
  })
}
