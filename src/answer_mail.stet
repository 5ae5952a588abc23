// Tells a rider that their complaint has been decided. The mail has only a link, so their card and
// their movements stay behind their password.
import error
import smtp
import server/backend { Tx }
import server/jobs
import server/mail
import ./account_mail
import ./mail_settings { Mailer }
import ./state { database }

// A job's owner is the rider, and its value is the complaint's id.
data Answers {}

Answers is jobs.Queue { name = "answers" }

pub fn queue(edit tx: Tx, rider_id: Str, complaint_id: Str) {
  Answers {}.add(edit tx, rider_id, complaint_id)
}

// Runs until the server stops. account_mail logs what's wrong with the settings.
pub fn send_queued() {
  (mailer, site_url) = account_mail.read_settings() catch _ { return }
  Answers {}.run_calls(database, :one_peer, job => send(mailer, site_url, job))
}

fn send(mailer: Mailer, site_url: Href, job: jobs.Job<Text>) {
  stored = database.state().complaints.get(job.value) else return
  rider = database.members().get(stored.owner) else return
  if rider.disabled { return }
  address =
    smtp.Address.parse_international(rider.name) else fail jobs.give_up(error.other("bad address"))
  link: Href = "{site_url}/complaints/{job.value}"
  message = smtp.Mail {
    sender: smtp.Mailbox { name: "Charged Twice", address: mailer.sender },
    to: [smtp.Mailbox { name: "", address }],
    subject: "Your fare complaint has an answer",
    text: "The desk has decided complaint {job.value}. Read the answer here:\n\n{link}\n",
  }

  jobs.require_sent(mail.try_send_smtp(mailer.relay, job.idempotency_key, message))
}
