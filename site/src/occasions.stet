// Tells a new press from another try at one whose reply was lost.
import calls { CallError }
import page

// Once a save is in doubt, Stet takes the same call for another try at it, for 23 hours, and stops
// any other call from the same form or button once. That's wrong if the screen has shown since what
// became of it, since its effect may be over by the next press.
//
// So when `shown` changes after such a save, a new occasion begins. Its `number` has to be the
// form's or the button's `key`, and its id an argument of the call, which the server ignores.
pub helper of<T: Equal + Copy + Owned>(shown: T) {
  pub var number = 0    // A key has to be the same after a reload, for what was typed to come back.
  var id = page.uuid()  // An id mustn't be, after Back.
  var changes = 0
  var in_doubt_since: Int? = none  // what `changes` was at that press

  task count {
    restart on shown

    @changes += 1
  }

  task move_on {
    run while @in_doubt_since is some(since) and @changes > since

    (@number, @id, @in_doubt_since) = (@number + 1, page.uuid(), none)
  }

  // `call` is given the occasion's id.
  pub fn send(call: fn(Str) fails CallError) {
    changes_at_press = copy @changes
    await call(copy @id) catch failure {
      if failure.kind is :uncertain { @in_doubt_since = changes_at_press }
      fail failure
    }

    @in_doubt_since = none
  }
}
