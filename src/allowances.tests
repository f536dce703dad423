import server/scenarios { kill, start, wait }
import ./account { joined }
import ./driving { posted }
import ./main { play }

test "a driver posts fifty commutes, there and back, and no more until a day later" with scenarios {
  set_time_limit(2m)
  play(() => {
    ann = joined("Ann")
    ids = List.filled_by(100, _ => posted(ann))
    ann.send(Server.driving.cancel(ids[0]))
    kill()
    start([])
    wait(23h)
    expect posted(ann) fails e and e.message == "You can post 100 trips a day. Try again tomorrow."
    _ = posted(joined("Bo"))
    wait(1h)
    _ = posted(ann)
  })
}
