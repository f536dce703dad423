// Sends news by email too, since nobody watches the board all day.
import error
import json { Json }
import smtp
import server/backend { Tx }
import server/jobs
import server/mail
import ../share/events { Event }
import ./mail_settings { Mailer }
import ./state { database }

// The email only says that something has happened. Names, towns and messages stay behind its link.
data Letter { reader_id: Text, subject: Text }

Letter is Json { is_saved = true }

data Letters {}

Letters is jobs.Queue {
  name = "news"
  Value = Letter
}

// `has_unread` is whether the reader has yet to read the news that this replaces.
pub fn queue(edit tx: Tx, reader_id: Str, event: Event, has_unread: Bool) {
  if has_unread and not decides_a_seat(event) { return }
  subject: Text = "{actor(event)} {event.words}"
  Letters {}.add(edit tx, reader_id, Letter { reader_id, subject })
}

// The other events can be repeated at will, and would let one person flood another's mailbox.
fn decides_a_seat(event: Event) -> Bool { event is :accepted | :declined | :removed | :canceled }

table actor(event: Event) -> Str {
  :asked or :withdrew => "A passenger"
  :accepted or :declined or :removed or :changed or :canceled => "Your driver"
  :wrote              => "Someone"
}

// Sends what's queued until the server stops. account_mail.stet logs what's wrong with the
// settings.
pub fn send_queued() {
  (mailer, site_url) = (mail_settings.mailer(), mail_settings.site_url()) catch _ { return }
  Letters {}.run_calls(database, :one_peer, job => send(mailer, site_url, job))
}

// If this fails, it's called again later.
fn send(mailer: Mailer, site_url: Href, job: jobs.Job<Letter>) {
  Letter { reader_id, subject } = job.value
  reader = database.members().get(reader_id) else return
  if reader.disabled { return }
  address = smtp.Address.parse_international(reader.name)
    else fail jobs.give_up(error.other("a member's address can't be mailed"))
  link: Href = "{site_url}/news"
  message = smtp.Mail {
    sender: smtp.Mailbox { name: "Rides by the Stretch", address: mailer.sender },
    to: [smtp.Mailbox { name: "", address }],
    subject,
    text: "{subject}.\n\n{link}\n",
  }

  with mail.Transport = mailer.relay {
    jobs.require_sent(mail.try_send(job.idempotency_key, message))
  }
}
