// What the accounts' mail and the relays' have in common.
import smtp
import server/jobs
import server/mail
import ./mail_settings { Mailer }

// Returns the mailer and where links lead. It fails if either isn't set up.
pub fn read_settings() -> (Mailer, Href) { (mail_settings.mailer(), mail_settings.site_url()) }

// For a job. If this fails, it's tried again later, unless the mail was refused for good.
pub fn send(mailer: Mailer, address: smtp.Address, subject: Str, text: Str) {
  message = smtp.Mail {
    sender: smtp.Mailbox { name: "", address: mailer.sender },
    to: [smtp.Mailbox { name: "", address }],
    subject,
    text,
  }

  with mail.Transport = mailer.relay { jobs.require_sent(mail.try_send("", message)) }
}
