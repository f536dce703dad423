// The messages between a trip's driver and one person who has asked to ride. That's where they
// agree on a place to meet, and swap phone numbers.
import calls
import server/backend { Now, Tx, User }
import server/private_rows { Private }
import ./access
import ./account
import ./allowances
import ./news
import ./state { Message, State }

pub type MessageText = state.MessageText

const most_messages = 500

pub data ShownMessage { text: Text, sent_at: Moment, is_mine: Bool }
pub data Conversation { other_id: Text, other_name: Text, messages: List<ShownMessage> }

export query get(user: User, db: State, now: Now, id: Text, passenger_id: Text) -> Conversation {
  other_id = access.correspondent(db, user, id, passenger_id, now)
  messages = access.messages(db, user, id, passenger_id, now).map(message => ShownMessage {
    text: message.text,
    sent_at: message.sent_at,
    is_mine: message.author_id == user.id,
  })

  Conversation { other_id, other_name: account.name_of(db, other_id), messages }
}

export mutation send(
  user: User,
  edit db: State,
  edit tx: Tx,
  id: Text,
  passenger_id: Text,
  text: MessageText,
) {
  other_id = access.correspondent(db, user, id, passenger_id, tx.now)
  number = db.messages.count_under((id, passenger_id))
  if number >= most_messages { fail calls.invalid("This conversation is full.") }
  allowances.spend(edit db, tx, :messages)
  message = Message { author_id: user.id, text, sent_at: tx.now }
  db.messages.insert((id, passenger_id, number), Private(passenger_id, message))
  news.tell(edit db, edit tx, other_id, id, :wrote)
}
