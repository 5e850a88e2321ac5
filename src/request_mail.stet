// The mail that tells a mentor of a new request, and a member of its answer.
import json { Json }
import server/backend { Tx }
import server/jobs
import ./conversation_mail { Side }
import ./mail_settings { Mailer }
import ./offer_mail
import ./state { database }

// Nothing queues `offered` any more. It stays because the releases before offer_mail.stet queued
// their offers here, and a queued mail is saved with this name.
pub table News | side: Side | subject: Str {
  asked        | :mentor    | "Someone has asked you for a conversation"
  answered     | :member    | "Your request has been answered"
  offered      | :member    | offer_mail.usual_subject
}

data RequestNotice { user_id: Text, news: News }

RequestNotice is Json { is_saved = true }

data RequestNotices {}

RequestNotices is jobs.Queue {
  name = "request_notices"
  Value = RequestNotice
}

// The mail is queued as part of this change, so it's sent only if that's saved.
pub fn notify(edit tx: Tx, user_id: Str, news: News) {
  proved require news is not :offered  // That would get around the limit in offer_mail.stet.

  RequestNotices {}.add(edit tx, user_id, RequestNotice { user_id, news })
}

// Runs until the server stops.
pub fn send_queued(mailer: Mailer) {
  RequestNotices {}.run_calls(database, :one_peer, job => {
    RequestNotice { user_id, news } = job.value
    conversation_mail.send(mailer, job.idempotency_key, user_id, news.side, news.subject)
  })
}
