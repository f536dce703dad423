// What a driver does.
import calls
import unicode
import server/backend { Tx, User }
import ../share/plans { Plan, Town }
import ./state { State }
import ./trip { Trip }

const longest_notice = 24h * 366

// Returns the new trip's id.
export mutation post(user: User, edit db: State, edit tx: Tx, plan: Plan) -> Text {
  id = tx.new_id()
  db.trips.insert(id, Trip { driver_id: user.id, plan: checked(plan, tx.now) })
  id
}

// Trims the towns, and refuses the mistakes that a Plan's type lets through.
fn checked(take plan: Plan, now: Moment) -> Plan {
  if plan.departs <= now {
    fail calls.invalid("That time has already passed.", field: "departs")
  }

  if plan.departs > now + longest_notice {
    fail calls.invalid("Choose a time within the next year.", field: "departs")
  }

  plan.start = trimmed(plan.start, "start")
  var previous = unicode.name_key(plan.start)
  for i in 0..plan.stretches.size {
    field: Text = "stretches[{i}].to"
    town = trimmed(plan.stretches[i].to, field)
    if unicode.name_key(town) == previous {
      fail calls.invalid("That's the same as the town before it.", field: field)
    }

    previous = unicode.name_key(town)
    plan.stretches[i].to = town
  }

  plan
}

fn trimmed(town: Str, field: Str) -> Town {
  Town.of(unicode.trim(town)) else fail calls.invalid("Enter a town.", field: field)
}
