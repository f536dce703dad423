# Notes

## Open questions
The brief is silent on these. Each has the answer that the app gives today.

- **Should a trip stay final if the server's clock is set back past its departure?** It only does while someone is marked as paid. Otherwise it reopens, and a passenger who rode can drop out and owe nothing. Saving each departure would stop that, but a clock that ran fast would then close future trips for good.
- **Can a driver accept a passenger whose account is disabled?** Yes, and they aren't warned. That passenger can't drop out, and lowers everyone's share until the driver removes them. Disabling could withdraw their requests instead.
- **Does a disabled driver's trip still leave?** Yes. Its passengers get no news, only a warning on its screen, and are then shown a share to pay. Disabling could cancel it instead, which can't be undone.
- **Is news emailed to someone who has just read it on the screen?** Yes. While a trip or a conversation is open, each request, withdrawal or message is a mail, so only the daily allowances limit a nuisance. Mail could wait a few minutes instead, and be dropped once it's read.
- **Are odd cents counted for each stretch, or once for the trip?** For each stretch. Every passenger's part of a stretch is rounded down, and the driver pays the rest of it.
- **Can a driver raise a cost after someone has asked to ride?** No, since "the most it could become" would then be untrue. They can lower it, or cancel the trip and post another.
- **Can someone join or drop out once the car has left?** No, even if their town comes later. The shares are final at the time of departure, so a passenger who doesn't turn up still has one.
- **How much may one member add?** 100 trips, 100 requests and 500 messages a day. Each count starts again 24 hours after its first use. Nothing is ever deleted, so the store still grows, and someone with many accounts has many allowances.
- **Does the app move money?** No. Passengers pay the driver directly, and the driver ticks them off.

## Rules that must always hold

### Money
- Each stretch is divided equally among those aboard, including the driver, who also pays its odd cents.
- The shares always add up to the trip's cost.
- A passenger's "at most" is just what they'd pay if everyone else dropped out, and their share is never above it.
- Nobody's "at most" goes up after they've asked to ride, and their towns and currency stay as they were.
- Only an accepted passenger takes a seat or pays a share.
- Nobody pays anything for a canceled trip, or for one that left without them.
- Only an accepted passenger of a trip that has left is marked as paid.
- Once a trip has left or been canceled, its route, its costs and its passengers never change, but for the question of the clock above.

### Seats
- No stretch carries more passengers than it has seats, even when the driver accepts from an old screen.
- A seat that one passenger leaves in a town is free for another from that town on.
- A waiting or accepted passenger's towns lie on the route.
- Nobody is put in a car, or on a stretch, that they didn't ask for.
- Nobody gets a seat unless the driver accepts them.
- Nobody asks a disabled driver for a ride.
- Nobody has two seats on one trip, or is a passenger on their own.

### Who may see and do what
| Person | May see | May do |
|-|-|-|
| A visitor | The welcome screen | Join and sign in |
| A member | Each trip that's on the board: its driver's name, its towns and costs, and how many seats are taken, but not by whom | Post a trip, and ask to ride in someone else's |
| Someone who has asked to ride | Also their own request and share, and their messages with the driver, even after the trip is off the board | Withdraw, and write to the driver |
| An accepted passenger | Also who else is aboard, and their shares | Drop out, until the trip leaves |
| The trip's driver | Every request for it, who has paid, and their messages with each person who asked | Accept, decline and remove passengers, edit or cancel the trip, and mark shares as paid |
| Staff and admins | Also everyone's email address, but no more of a trip than any member | Invite people and disable accounts. Admins give roles |

## Other rules
- A trip has 2 to 12 towns and 1 to 8 spare seats, and leaves within a year. It may pass through a town twice, but not twice in a row.
- Times are shown in the time zone of the reader's device.
- A search ignores case and accents. If a trip has a town with just the name that was typed, that one is used, and otherwise any whose name contains it.
- While anyone is waiting or has a seat, a trip can be put off but not brought forward.
- Nobody can ask for a stretch that's full. A request that was made before it filled up keeps waiting, in case a seat comes free.
- Someone who was declined or removed, or who dropped out, may ask again.
- A cancellation can't be undone. A canceled trip still shows its fuel and tolls, but no fares.
- A conversation holds up to 500 messages, and stays open after a request is closed or the trip is over.
- News replaces older news on the same topic, from the same person and about the same trip. It counts as read once its trip or conversation has been opened. The list has up to 50 items, with the unread first.
- News is also emailed, with no names or towns in it. Each decision on a seat and each cancellation is. Anything else is only emailed if the news that it replaces has been read. A decision that no longer stands when its email can be sent is left out, and so is a change to a trip that's been canceled since.
- While a driver's account is disabled, their trips are off the board, and those who had asked see a warning on the trip's screen.
