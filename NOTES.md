# Notes

## Open questions
Each has the answer that the app gives today.

- **Should enabling an account that an earlier release disabled bring its trips back?** It does, since they were never canceled, and its requests can be accepted again. To take it out of its trips, staff enable it and disable it again.
- **Should a driver be able to edit a saved trip whose town has no letter or digit, while someone is waiting or seated?** They can't, since the edit has to mend that town, and the towns can't change then. They can cancel it and post another.

## Rules that must always hold

### Money
- Each stretch is divided equally among those aboard, including the driver, who also pays its odd cents. Those are counted for each stretch, and not once for the trip.
- The shares always add up to the trip's cost.
- A passenger's "at most" is just what they'd pay if everyone else dropped out, and their share is never above it.
- No cost is raised on someone who has asked to ride, so their "at most" never goes up. Their towns and currency stay as they were.
- Only an accepted passenger takes a seat or pays a share.
- Nobody pays anything for a canceled trip, or for one that left without them.
- Only an accepted passenger of a trip that has left is marked as paid.
- Once a trip has left or been canceled, its route, its costs and its passengers never change, whoever is disabled. So nobody joins or drops out once the car has left, even if their town comes later, and a passenger who doesn't turn up still has a share.

### Seats
- No stretch carries more passengers than it has seats, even when the driver accepts from an old screen.
- A seat that one passenger leaves in a town is free for another from that town on.
- A waiting or accepted passenger's towns lie on the route.
- Nobody is put in a car, or on a stretch, that they didn't ask for.
- Nobody gets a seat unless the driver accepts them.
- Nobody asks a disabled driver for a ride.
- Nobody has two seats on one trip, or is a passenger on their own.

### Disabled accounts
- Once staff disable someone, they neither drive, wait for nor have a seat on any upcoming trip, however many they had. The trips that they drove are canceled, their requests and seats are withdrawn, and nothing else in any trip has changed.
- That's the one exception to "only the driver changes a trip". Staff have no other power over one.
- Nobody is given a seat while their account is disabled.

### Who may see and do what
| Person | May see | May do |
|-|-|-|
| A visitor | The welcome screen | Join and sign in |
| A member | Each trip that's on the board: its driver's name, its towns and costs, and how many seats are taken, but not by whom | Post a trip, and ask to ride in someone else's |
| Someone who has asked to ride | Also their own request and share, and their messages with the driver, even after the trip is off the board | Withdraw, and write to the driver |
| An accepted passenger | Also who else is aboard, and their shares | Drop out, until the trip leaves |
| The trip's driver | Every request for it, who has paid, and their messages with each person who asked | Accept, decline and remove passengers, edit or cancel the trip, and mark shares as paid |
| Staff and admins | Also everyone's email address, but no more of a trip than any member | Invite people, and disable accounts, which takes those out of their upcoming trips. Admins give roles |

## Other rules
- The app moves no money. Passengers pay the driver directly, and the driver ticks them off.
- "Has left" goes by the server's clock. If that's set back past a departure, the trip reopens, unless someone is marked as paid.
- A member may add 100 trips, 100 requests and 500 messages a day. Each count starts again 24 hours after its first use.
- A trip has 2 to 12 towns and 1 to 8 spare seats, and leaves within a year. It may pass through a town twice, but not twice in a row.
- When posting or editing, a town needs a visible letter or digit, in any script. A trip that was saved without one still opens, but any edit has to mend that town.
- The trip form shows "—" for both of its figures while a cost can't be read or is out of range, and for "Your share if full" while the seats aren't from 1 to 8. An empty cost counts as 0.
- Times are shown in the time zone of the reader's device.
- A search ignores case and accents. If a trip has a town with just the name that was typed, that one is used, and otherwise any whose name contains it.
- While anyone is waiting or has a seat, a trip can be put off but not brought forward.
- Nobody can ask for a stretch that's full. A request that was made before it filled up keeps waiting, in case a seat comes free.
- Someone who was declined or removed, or who dropped out, may ask again.
- A cancellation can't be undone. A canceled trip still shows its fuel and tolls, but no fares, pickups or drop-offs. Only an upcoming trip calls a seat free.
- A conversation holds up to 500 messages, and stays open after a request is closed or the trip is over.
- News replaces older news on the same topic, from the same person and about the same trip. It counts as read once its trip or conversation has been opened. The list has up to 50 items, with the unread first.
- News is also emailed, with no names or towns in it, even if it was just read on the screen. Each decision on a seat, each cancellation and all news of a disabling is. Anything else is only emailed if the news that it replaces has been read. A decision that no longer stands when its email can be sent is left out, and so is a change to a trip that's been canceled since.
- When a driver is disabled, everyone who was waiting or seated gets the news, and when a passenger is, their driver does. It counts as coming from the disabled person, and never names who disabled them. That a passenger won't be riding no longer stands once they've asked again, unless they've withdrawn again too.
- The Disable button asks first, and tells staff nothing about the person's trips.
- Enabling an account brings nothing back. Its owner may post and ask again.
- An account that an earlier release disabled is still in its trips. Those that it drives are off the board, and whoever had asked sees a warning on the trip's screen. Its waiting requests can be declined, but not accepted.
