// Tells people what others have done about their trips.
import server/backend { Tx, User }
import server/private_rows { Private }
import ../share/events { Event }
import ./access
import ./account
import ./news_mail
import ./state { Notice, NoticeKey, State }

// `revision` keeps a late "mark as read" from hiding news that has come since.
pub data NewsId { trip_id: Text, actor_id: Text, event: Event, revision: Int }

pub data News { id: NewsId, actor: Text, route: Text, departs: Moment, at: Moment, is_read: Bool }

// Gives what's unread and then the rest, each with the newest first.
export query latest(user: User, db: State) -> List<News> {
  var found = List<News>()
  for row in db.notices.all_by(it => it.urgency).under(user.id).reversed().limit(50) {
    notice = access.own(user, row.value()) else panic("a notice's owner is in its key")
    id = news_id(row.key(), notice)
    trip = db.trips.get(id.trip_id) else panic("a trip is never removed")
    found.push(News {
      id,
      actor: account.name_of(db, id.actor_id),
      route: trip.plan.title(),
      departs: trip.plan.departs,
      at: notice.at,
      is_read: notice.is_read,
    })
  }

  found
}

// Gives all that's unread about one trip, even if `latest` has no room for it.
export query unread_about(user: User, db: State, trip_id: Text) -> List<NewsId> {
  var found = List<NewsId>()
  for row in db.notices.all_by(it => it.unread).under((user.id, trip_id)) {
    notice = access.own(user, row.value()) else panic("a notice's owner is in its key")
    found.push(news_id(row.key(), notice))
  }

  found
}

fn news_id(key: NoticeKey, notice: Notice) -> NewsId {
  (_, trip_id, actor_id, _) = key
  NewsId { trip_id, actor_id, event: notice.event, revision: notice.at.ms() }
}

export mutation mark_read(user: User, edit db: State, seen: List<NewsId>) {
  for id in seen {
    key: NoticeKey = (user.id, id.trip_id, id.actor_id, id.event.topic.name)
    stored = db.notices.get(key) else continue
    notice = access.own(user, stored) else continue
    if notice.event == id.event and notice.at.ms() == id.revision {
      db.notices.put(key, Private(user.id, Notice { ..notice, is_read: true }))
    }
  }
}

// Tells someone what the user who is making this change has done.
pub fn tell(edit db: State, edit tx: Tx, reader_id: Str, trip_id: Str, event: Event) {
  tell_from(edit db, edit tx, copy tx.user_id, reader_id, trip_id, event)
}

pub fn tell_from(
  edit db: State,
  edit tx: Tx,
  actor_id: Str,
  reader_id: Str,
  trip_id: Str,
  event: Event,
) {
  key: NoticeKey = (reader_id, trip_id, actor_id, event.topic.name)
  has_unread = db.notices.count_by(it => it.unread, key) > 0
  news_mail.queue(edit tx, actor_id, reader_id, trip_id, event, has_unread)
  db.notices.put(key, Private(reader_id, Notice { event, at: tx.now }))
}

pub fn tell_each(
  edit db: State,
  edit tx: Tx,
  actor_id: Str,
  reader_ids: [Text],
  trip_id: Str,
  event: Event,
) {
  for reader_id in reader_ids {
    tell_from(edit db, edit tx, actor_id, reader_id, trip_id, event)
  }
}
