// Limits what one member adds in a day. Anyone can join, and their rows are kept for good, so
// without this one account could fill the store in minutes.
import calls
import server/backend { Tx }
import ./state { Spent, State }

pub table Allowance | per_day: Int | verb: Str {
  trips             | 100          | "post"
  requests          | 100          | "make"
  messages          | 500          | "send"
}

// Counts one more for the user who is making this change. A change that fails isn't counted.
pub fn spend(edit db: State, tx: Tx, allowance: Allowance) {
  key: (Text, Text) = (tx.user_id, allowance.name)
  spent = match db.spent.get(key) {
    some(earlier) if earlier.since <= tx.now < earlier.since + 24h => earlier
    else => Spent { since: tx.now, count: 0 }
  }

  if spent.count >= allowance.per_day {
    fail calls.invalid(
      "You can {allowance.verb} {allowance.per_day} {allowance.name} a day. Try again tomorrow."
    )
  }

  db.spent.put(key, Spent { ..spent, count: spent.count + 1 })
}
