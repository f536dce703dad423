// What the server saves, and the rules that it follows. Rows are held in memory, and each change is
// synced to a log on disk before the reply is sent.
import system
import server/members
import server/private_rows { Private }
import server/saved_state
import server/store
import ../share/events { Event }
import ./roles { Role }
import ./trip { Trip }
import ./trip_rules

// A form shows the message that follows each `where`.
pub type UserName = Text
  where not it.is_blank() and it.char_count() <= 100, "Enter a name of up to 100 characters."

pub type MessageText = Text
  where not it.is_blank() and it.char_count() <= 500, "Write a message of up to 500 characters."

pub data Message { author_id: Text, text: MessageText, sent_at: Moment }

pub data Notice { event: Event, at: Moment, is_read: Bool = false }

// The ids of the reader, the trip and whoever acted, and the topic's name.
pub type NoticeKey = (Text, Text, Text, Text)

// `urgency` orders a reader's news. `unread` tells a sender that much, without opening the row.
pub data NoticeIndexes { urgency: store.Index<(Text, Int, Moment)>, unread: store.Index<NoticeKey> }

pub NoticeIndexes is store.Indexes<NoticeKey, Private<Notice>> {
  fn add_keys(edit self, key: NoticeKey, stored: Private<Notice>) {
    notice = stored.read_for_index(@urgency)
    @urgency.add((stored.owner, if notice.is_read { 0 } else { 1 }, notice.at))
    if not notice.is_read { @unread.add(key) }
  }
}

// How much of a day's allowance someone has used. Their day began at `since`.
pub data Spent { since: Moment, count: Int }

pub data TripIndexes {
  pickups: store.Index<Moment>,  // the time at each town but the last

  // The driver and each person who has asked, at each time that `Trip.time_for` may give them.
  person: store.Index<(Text, Moment)>,

  // The same people. A proof can tell that a walk of one key misses no trip, but not a range's.
  involved: store.Index<Text>,
}

pub TripIndexes is store.Indexes<Text, Trip> {
  fn add_keys(edit self, _id: Text, trip: Trip) {
    claim every id: Text {
      if id == trip.driver_id or trip.rides.has(id) { @involved.has(id) }
    }

    if not trip.is_canceled {
      for stop in 0..trip.plan.stretches.size { @pickups.add(trip.plan.time_at(stop)) }
    }

    @person.add((trip.driver_id, trip.plan.departs))
    @involved.add(trip.driver_id)
    for passenger_id, ride in trip.rides {
      invariant @involved.has(trip.driver_id)
      invariant every id, _ in trip.rides { _rest.has(id) or @involved.has(id) }

      @person.add((passenger_id, trip.plan.departs))
      if ride.status.is_open() {
        @person.add((passenger_id, trip.plan.time_at(ride.leg.from)))
      }

      @involved.add(passenger_id)
    }
  }
}

pub type State {
  // By user id. Show these to others, and not email addresses.
  pub names: store.Table<Text, UserName> = store.Table(),

  // When each disabled account was disabled, by user id. An earlier release left such an account
  // in its trips, so this keeps those off the board, and its requests from being accepted.
  pub disabled: store.Table<Text, Moment> = store.Table(),
  pub trips: store.Table<Text, Trip, store.InMemory, TripIndexes> = store.Table(),  // by id

  // By the trip's id, the passenger's id and a count from 0. The passenger is each row's owner.
  pub messages: store.Table<(Text, Text, Int), Private<Message>> = store.Table(),
  pub notices: store.Table<NoticeKey, Private<Notice>, store.InMemory, NoticeIndexes> =
    store.Table(),

  // By the user's id and the allowance's name.
  pub spent: store.Table<(Text, Text), Spent> = store.Table(),
}

pub State is store.Tables

pub const database = saved_state.Database<State>.new()

// Users sign in with an email address that they've shown is theirs. Their session is in a cookie.
pub const store_options: saved_state.Options = saved_state.Options {
  members: members.Options {
    token_transport: :cookie,
    names: :confirmed_emails,
    // So that an admin who leaves can be removed by another. Any admin can then demote or disable
    // the rest.
    top_role: Role.admin.rank(),
  },
  max_change_bytes: system.no_limit,  // Disabling an account rewrites all of its upcoming trips.
}

pub State is saved_state.Stored {
  keeps_members = true
  keeps_jobs = true
  staff_role = Role.staff.rank()  // The lowest rank for an export that takes `Staff`.

  // This runs after every change, whichever mutation, job or sign-up made it. If a rule is broken,
  // nothing is saved, and the log names the first.
  fn rules(before: State, after: State, edit tx: saved_state.Tx) {
    // A new table won't compile until it's listed here, which is the time to give it rules.
    State { names: _, disabled: _, trips: _, messages: _, notices: _, spent: _ } = after

    account_rules(before, after, edit tx)
    who_decides_rules(before, after, edit tx)
    disabling_rules(before, after, edit tx)
    money_rules(before, after, edit tx)
    time_rules(before, after, edit tx)
    conversation_rules(before, after, edit tx)

    // This is also about the trips that a change leaves alone, so it's proved, and never run.
    // Without a `proved require` of its own, `rules` wouldn't pass on the others to the mutations.
    if not tx.skips_proof {
      proved require every person_id: Text {
        if after.disabled.row(person_id) is some(since)
            and before.disabled.row(person_id) != since {
          after.no_trip_counts_on(person_id, tx.now)
        }
      }
    }
  }

  // A release tests this on all the rows that it starts with too. No row is old then, so none is
  // let off.
  fn invariants(before: State, after: State, edit checks: saved_state.Checks) {
    enough_seats = after.trips.all_changes(before.trips, (_, old_trip, new_trip) => {
      trip = new_trip else return true
      trip_rules.has_enough_seats(trip)
        or (old_trip is some(earlier) and not trip_rules.has_enough_seats(earlier))
    })

    kept_enough_seats =
      checks.keeps_rule("no stretch carries more passengers than it has seats", enough_seats)
    proved require kept_enough_seats

    on_route = after.trips.all_changes(before.trips, (_, old_trip, new_trip) => {
      trip = new_trip else return true
      trip_rules.all_on_route(trip)
        or (old_trip is some(earlier) and not trip_rules.all_on_route(earlier))
    })

    kept_on_route = checks.keeps_rule("each passenger's towns lie on the route", on_route)
    proved require kept_on_route

    rightly_paid = after.trips.all_changes(before.trips, (_, old_trip, new_trip) => {
      trip = new_trip else return true
      trip_rules.only_passengers_have_paid(trip)
        or (old_trip is some(earlier) and not trip_rules.only_passengers_have_paid(earlier))
    })

    kept_rightly_paid = checks.keeps_rule("only someone who rode is marked as paid", rightly_paid)
    proved require kept_rightly_paid

    // Those rules let off a row that was already bad. This shows that there never is one.
    prove if checks.have_passed() { enough_seats and on_route and rightly_paid }
    proved require if before.has_sound_trips() and checks.have_passed() { after.has_sound_trips() }
  }
}

// ## The rules for every change, by subject
//
// trip_rules.stet has each condition on a trip. Each `proved require` has the prover show that no
// mutation breaks its rule.

// Whether `rule` holds between each edited trip as it was and as it is. A new trip has no edit.
fn all_edits(before: State, after: State, rule: fn(Trip, Trip) -> Bool) -> Bool {
  after.trips.all_changes(before.trips, (_, old_trip, new_trip) => {
    (some(was), some(trip)) = (old_trip, new_trip) else return true
    rule(was, trip)
  })
}

fn account_rules(before: State, after: State, edit tx: saved_state.Tx) {
  is_staff = tx.role >= Role.staff.rank()
  only_own_name = after.names.all_changes(before.names, (id, _, _) => id == tx.user_id)
  tx.guard_rule("only staff can set someone else's name", only_own_name or is_staff)

  only_staff = after.disabled.all_changes(before.disabled, (_, _, _) => is_staff)
  tx.guard_rule("only staff keep a driver off the board", only_staff)
}

fn who_decides_rules(before: State, after: State, edit tx: saved_state.Tx) {
  own_trips = after.trips.all_changes(before.trips, (_, was, trip) => {
    trip_rules.stays_its_posters(was, trip, tx.user_id)
  })

  kept_own_trips = tx.keeps_rule("a trip starts empty, and stays its poster's", own_trips)
  proved require kept_own_trips

  all_asked =
    all_edits(before, after, (was, trip) => trip_rules.all_asked_to_ride(was, trip, tx.user_id))

  kept_all_asked = tx.keeps_rule("nobody is put on a stretch that they didn't ask for", all_asked)
  proved require kept_all_asked

  // Staff may only take someone out as they disable them, and not at any later time.
  is_staff = tx.role >= Role.staff.rank()
  driver_decides = all_edits(before, after, (was, trip) => {
    trip_rules.may_edit(was, trip, tx.user_id, is_staff, id => after.disabled.get(id) == tx.now)
  })

  kept_driver_decides =
    tx.keeps_rule("only the driver gives seats or changes a trip", driver_decides)
  proved require kept_driver_decides
}

fn disabling_rules(before: State, after: State, edit tx: saved_state.Tx) {
  answerable = all_edits(before, after, (was, trip) => {
    trip_rules.asks_no_disabled_driver(was, trip, id => after.disabled.has(id))
  })

  kept_answerable = tx.keeps_rule("nobody asks a disabled driver for a ride", answerable)
  proved require kept_answerable

  seats_enabled = all_edits(before, after, (was, trip) => {
    trip_rules.seats_nobody_disabled(was, trip, id => after.disabled.has(id))
  })

  kept_seats_enabled =
    tx.keeps_rule("nobody is given a seat while their account is disabled", seats_enabled)
  proved require kept_seats_enabled

  rightly_closed = all_edits(before, after, (was, trip) => {
    trip_rules.is_rightly_closed(was, trip, tx.now, id => after.disabled.get(id) == tx.now)
  })

  kept_rightly_closed = tx.keeps_rule(
    "a trip is only closed by a disabling on the way, and then takes no request",
    rightly_closed,
  )
  proved require kept_rightly_closed
}

fn money_rules(before: State, after: State, edit tx: saved_state.Tx) {
  no_worse = all_edits(before, after, (was, trip) => trip_rules.keeps_promises(was, trip, tx.now))
  kept_no_worse = tx.keeps_rule("a trip never gets worse for those who have asked", no_worse)
  proved require kept_no_worse

  paid_when_final = all_edits(before, after, (was, trip) => {
    trip_rules.only_final_shares_are_paid(was, trip, tx.now)
  })

  kept_paid_when_final = tx.keeps_rule("only a final share is marked as paid", paid_when_final)
  proved require kept_paid_when_final
}

fn time_rules(before: State, after: State, edit tx: saved_state.Tx) {
  whole_times = after.trips.all_changes(before.trips, (_, was, trip) => {
    trip_rules.is_saved_with_whole_times(was, trip)
  })

  kept_whole_times = tx.keeps_rule("a trip has minutes for every stretch or none", whole_times)
  proved require kept_whole_times

  past_is_fixed =
    all_edits(before, after, (was, trip) => trip_rules.keeps_the_past(was, trip, tx.now))

  kept_past_is_fixed = tx.keeps_rule(
    "a trip that has left or been canceled only changes in the towns ahead",
    past_is_fixed,
  )
  proved require kept_past_is_fixed

  rightly_late = after.trips.all_changes(before.trips, (_, was, trip) => {
    trip_rules.is_rightly_late(was, trip, tx.user_id, tx.now)
  })

  kept_rightly_late =
    tx.keeps_rule("a delay is only added by the driver, on the way to its town", rightly_late)
  proved require kept_rightly_late
}

// Any request opens a conversation, so these also say who may add one.
fn conversation_rules(before: State, after: State, edit tx: saved_state.Tx) {
  own_requests = all_edits(before, after, (was, trip) => {
    trip_rules.adds_only_own_request(was, trip, tx.user_id)
  })

  kept_own_requests =
    tx.keeps_rule("only its passenger adds a request, and none is removed", own_requests)
  proved require kept_own_requests

  only_added = after.messages.all_old_rows(before.messages, _ => false)
  tx.guard_rule("a message is never changed", only_added)

  own_messages = after.messages.all_changes(before.messages, (key, _, _) => {
    (trip_id, passenger_id, _) = key
    after.trips.get(trip_id) is some(trip) and trip_rules.may_write(trip, passenger_id, tx.user_id)
  })

  kept_own_messages =
    tx.keeps_rule("only its driver and its passenger write in a conversation", own_messages)
  proved require kept_own_messages
}

// ## What's proved of all the rows

pub spec fn State.no_trip_counts_on(self, person_id: Str, now: Moment) -> Bool {
  every id: Text {
    if @trips.row(id) is some(trip) { not trip_rules.is_counting_on(trip, person_id, now) }
  }
}

pub spec fn State.has_sound_trips(self) -> Bool {
  every id: Text {
    if @trips.row(id) is some(trip) {
      trip_rules.has_enough_seats(trip)
        and trip_rules.all_on_route(trip)
        and trip_rules.only_passengers_have_paid(trip)
    }
  }
}

pub proof fn a_new_server_has_sound_trips() { claim State {}.has_sound_trips() }
