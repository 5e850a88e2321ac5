// The mail that tells a mentor of a new request, and a member of an answer or an offer. It only
// points to the app, since a work inbox is no place for what someone wrote about leaving their job.
import error
import json { Json }
import smtp
import server/backend { Tx }
import server/jobs
import server/mail
import ./mail_settings { Mailer }
import ./state { database }

pub table News | subject: Str {
  asked        | "Someone has asked you for a conversation"
  answered     | "Your request has been answered"
  offered      | "A place is held for you for 72 hours"
}

data Notice { user_id: Text, news: News }

Notice is Json { is_saved = true }

data Notices {}

Notices is jobs.Queue {
  name = "request_notices"
  Value = Notice
}

// The mail is queued as part of this change, so it's sent only if that's saved.
pub fn notify(edit tx: Tx, user_id: Str, news: News) {
  proved require news is not :offered  // offer_mail.stet queues those, and limits them.

  Notices {}.add(edit tx, user_id, Notice { user_id, news })
}

// Sends the queued mail until the server stops. account_mail logs what's wrong with the settings.
pub fn send_notices() {
  (mailer, site_url) = (mail_settings.mailer(), mail_settings.site_url()) catch _ { return }
  Notices {}.run_calls(database, :one_peer, job => {
    Notice { user_id, news } = job.value
    send(mailer, site_url, job.idempotency_key, user_id, news, news.subject)
  })
}

pub fn send(mailer: Mailer, site_url: Href, key: Str, user_id: Str, news: News, subject: Str) {
  recipient = database.members().get(user_id) else return
  if recipient.disabled { return }

  address = smtp.Address.parse_international(recipient.name)
    else fail jobs.give_up(error.other("the account's name isn't an email address"))
  side = if news is :asked { "mentor" } else { "member" }
  link: Href = "{site_url}/conversations?side={side}"
  message = smtp.Mail {
    sender: smtp.Mailbox { name: "", address: mailer.sender },
    to: [smtp.Mailbox { name: "", address }],
    subject,
    text: "{subject}. You can read it here:\n\n{link}\n",
  }

  jobs.require_sent(mail.try_send_smtp(mailer.relay, key, message))
}
