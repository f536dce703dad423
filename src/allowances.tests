import server/scenarios { kill, start, stored_rows, wait }
import ./conversations
import ./driving
import ./helpers { ask_for, drop_out, joined, own_request, posted }
import ./main { play }

test "a driver posts fifty commutes, there and back, and no more until a day later" with scenarios {
  set_time_limit(2m)
  play(() => {
    ann = joined("Ann")
    ids = List.filled_by(100, _ => posted(ann))
    ann.send(Server.driving.cancel(ids[0]))
    kill()
    start([])
    wait(23h)
    expect posted(ann) fails e and e.message == "You can post 100 trips a day. Try again tomorrow."
    _ = posted(joined("Bo"))
    wait(1h)
    _ = posted(ann)
  })
}

type Addition = trip | request | message

fn lasting_rows() -> Int {
  stored_rows("trips").size + stored_rows("messages").size + stored_rows("notices").size
}

test "whatever one member keeps adding, the store stops growing" with scenarios {
  set_time_limit(5m)
  play(() => {
    (drivers, mal) = ([joined("Ann"), joined("Bo")], joined("Mal"))
    ids = List.filled_by(110, i => posted(drivers[i % 2]))
    for id in ids[..2] { ask_for(mal, id, 0, 1) }
    (mal_id, addition) = (copy own_request(mal, ids[0]).id, each(Addition.all))
    allowed = match addition {
      :trip => 100
      :request => 98
      :message => 500
    }

    var rows_at_limit = 0
    for i in 0..allowed + 10 {
      if i == allowed { rows_at_limit = lasting_rows() }
      {
        match addition {
          :trip => _ = posted(mal)
          :request => ask_for(mal, ids[2 + i], 0, 1)
          :message => mal.send(Server.conversations.send(ids[i % 2], mal_id, "Hi"))
        }
      } catch _ {
        expect i >= allowed
      }
    }

    expect lasting_rows() == rows_at_limit

    // Nobody is kept in a car because they've reached a limit.
    drop_out(mal, ids[0])
  })
}
