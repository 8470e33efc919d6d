// Sends each notice by email too, since a warning of contamination can't wait for someone's next
// visit. The job is saved in the change that leaves the notice, so a crash can't lose it.
import error
import json { Json }
import smtp
import server/jobs
import server/mail
import ./mail_settings { Mailer }
import ./state { database }

pub data Letter { member_id: Text, subject: Text, text: Text }

pub Letter is Json { is_saved = true }

pub data Letters {}

pub Letters is jobs.Queue {
  name = "notices"
  Value = Letter
}

// Runs until the server stops. `account_mail.send_links` logs what's wrong with the settings.
pub fn send_letters() {
  (mailer, site_url) = (mail_settings.mailer(), mail_settings.site_url()) catch _ { return }

  // A relay can refuse for a reason that passes, such as a full mailbox or a spent allowance.
  options = jobs.Options { give_up: :not_ever }
  Letters {}.run_calls(database, :one_peer, job => send(mailer, site_url, job), options: options)
}

// Without a limit, a mailbox that's gone would be tried forever.
const longest_wait = 24h * 14

fn send(mailer: Mailer, site_url: Href, job: jobs.Job<Letter>) {
  if Clock.now() - job.added_at > longest_wait { fail jobs.give_up(error.other("too old to send")) }
  member = database.members().get(job.value.member_id) else return
  address =
    smtp.Address.parse_international(member.name) else fail jobs.give_up(error.other("bad address"))
  link: Href = "{site_url}/notices"
  message = smtp.Mail {
    sender: smtp.Mailbox { name: "Living Culture Lending Library", address: mailer.sender },
    to: [smtp.Mailbox { name: "", address }],
    subject: job.value.subject,
    text: "{job.value.text}\n\nAll your notices are at {link}\n",
  }

  jobs.require_sent(mail.try_send_smtp(mailer.relay, job.idempotency_key, message))
}
