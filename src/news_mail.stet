// Sends news by email too, since nobody watches the board all day.
import error
import json { Json }
import smtp
import server/backend { Tx }
import server/jobs
import server/mail
import ../share/events { Event }
import ./mail_settings { Mailer }
import ./state { database, State }

// The email only says that something has happened. Names, towns and messages stay behind its link.
data Letter {
  reader_id: Text,
  subject: Text,
  trip_id: Text = "",
  event: Event? = none,
  actor_id: Text = "",
}

Letter is Json { is_saved = true }

data Letters {}

Letters is jobs.Queue {
  name = "news"
  Value = Letter
}

// `has_unread` is whether the reader has yet to read the news that this replaces.
pub fn queue(
  edit tx: Tx,
  actor_id: Str,
  reader_id: Str,
  trip_id: Str,
  event: Event,
  has_unread: Bool,
) {
  if has_unread and event.mailed is :if_read { return }
  subject = event.sentence(event.unnamed)
  Letters {}.add(edit tx, reader_id, Letter { reader_id, subject, trip_id, event, actor_id })
}

// A letter that's tried again may go after a newer one, and mustn't then seem to undo it.
fn Letter.is_outdated(self, db: State) -> Bool {
  (some(event), some(trip)) = (@event, db.trips.get(@trip_id)) else return false
  status = trip.rides.get(@reader_id)?.status
  match event {
    :accepted => status != :accepted or trip.is_canceled
    :declined => status != :declined
    :removed => status != :removed
    :changed => trip.is_canceled
    :passenger_disabled => trip.rides.get(@actor_id)?.status != :withdrawn
    :asked | :withdrew | :canceled | :driver_disabled | :stranded | :running_late | :wrote => false
  }
}

// Sends what's queued until the server stops. account_mail.stet logs what's wrong with the
// settings.
pub fn send_queued() {
  (mailer, site_url) = (mail_settings.mailer(), mail_settings.site_url()) catch _ { return }

  // One at a time for each reader, so that a slow letter isn't overtaken once it has been checked.
  options = jobs.Options { max_concurrent_per_owner: 1 }
  Letters {}.run_calls(database, :one_peer, job => send(mailer, site_url, job), options: options)
}

// If this fails, it's called again later.
fn send(mailer: Mailer, site_url: Href, job: jobs.Job<Letter>) {
  if job.value.is_outdated(database.state()) { return }
  Letter { reader_id, subject, .. } = job.value
  reader = database.members().get(reader_id) else return
  if reader.disabled { return }
  address = smtp.Address.parse_international(reader.name)
    else fail jobs.give_up(error.other("a member's address can't be mailed"))
  link: Href = "{site_url}/news"
  message = smtp.Mail {
    sender: smtp.Mailbox { name: "Rides by the Stretch", address: mailer.sender },
    to: [smtp.Mailbox { name: "", address }],
    subject,
    text: "{subject}.\n\n{link}\n",
  }

  with mail.Transport = mailer.relay {
    jobs.require_sent(mail.try_send(job.idempotency_key, message))
  }
}
