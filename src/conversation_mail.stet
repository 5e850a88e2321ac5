// The form that request_mail.stet and offer_mail.stet share. Such a mail only points to
// Conversations, since a work inbox is no place for what someone wrote about leaving their job.
import error
import smtp
import server/jobs
import ./mail_settings { Mailer }
import ./state { database }

// Which of the two tabs of Conversations the link opens.
pub type Side = member | mentor

// `key` is the job's, so that a mailbox can hide a second copy. A disabled account gets nothing.
pub fn send(mailer: Mailer, key: Str, user_id: Str, side: Side, subject: Str) {
  recipient = database.members().get(user_id) else return
  if recipient.disabled { return }

  address = smtp.Address.parse_international(recipient.name)
    else fail jobs.give_up(error.other("the account's name isn't an email address"))
  link: Href = "{mailer.site_url}/conversations?side={side.name}"
  mailer.send(address, subject, "{subject}. You can read it here:\n\n{link}\n", key: key)
}
