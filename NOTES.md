# Notes

## Rules that must always hold

### Money
- Each stretch is divided equally among those aboard, including the driver, who also pays its odd cents. Those are counted for each stretch, and not once for the trip. So the shares always add up to the trip's cost.
- A passenger's "at most" is just what they'd pay if everyone else dropped out, and their share is never above it.
- No cost is raised on someone who has asked to ride, so their "at most" never goes up. Their towns and currency stay as they were, and no town's time becomes earlier.
- Only an accepted passenger takes a seat or pays a share. Nobody pays anything for a canceled trip, or for one that left without them.
- Once a stretch has begun, who rides it and what each pays for it never change, whoever is disabled. So a passenger who doesn't turn up still has a share.
- A share is final once its passenger's last stretch begins. Only a final share is marked as paid, and it never changes while it's marked, even if the clock is set back.
- Once a trip has left, it's never canceled, and its plan only changes by a delay. Once it's canceled, that isn't undone, and its route, its costs and its passengers never change.

### Seats
- No stretch carries more passengers than it has seats, even when the driver accepts from an old screen. A seat that one passenger leaves in a town is free for another from that town on.
- A waiting or accepted passenger's towns lie on the route.
- Nobody is put in a car, or on a stretch, that they didn't ask for. Time passing never changes the towns that they ask for.
- Nobody gets a seat unless the driver accepts them, has two seats on one trip, or is a passenger on their own.
- Nobody asks, drops out, or is accepted, declined or removed once the car has left the town where they get in.
- Someone who could ask isn't offered a part with no seat when another that fits their search has one.
- A listing never says that the reader has a seat, or is waiting, without saying between which towns. It tells nobody about anyone else's ride.

### Times
- Only the driver reports a delay, and only while a trip with minutes is on the way. It moves the town that they picked, and each one after it, by just what they said, once.
- A delay is never taken back, never moves a town that the car has left, and never puts one more than 240 minutes behind its planned time.
- Every screen gives the same time for a town.

### Disabled accounts
- Once staff disable someone, they neither drive, wait for nor have a seat on any upcoming trip, however many they had. The trips that they drove are canceled, and their requests and seats are withdrawn.
- On a trip that's on its way, a disabled passenger is withdrawn unless the car has left their town. A disabled driver's trip takes no more requests, for good, and everyone waiting or seated whose town it hasn't left is out. Those aboard stay.
- Disabling changes nothing else in any trip. It's the one exception to "only the driver changes a trip". Staff have no other power over one.
- Nobody asks a disabled driver for a ride, and nobody is given a seat while their account is disabled.

### Who may see and do what
| Person | May see | May do |
|-|-|-|
| A visitor | The welcome screen | Join and sign in |
| A member | Each trip that's on the board: its driver's name, its towns and costs, and how many seats are taken, but not by whom | Post a trip, and ask to ride in someone else's |
| Someone who has asked to ride | Also their own request and share, and their messages with the driver, even after the trip is off the board | Withdraw, and write to the driver |
| An accepted passenger | Also who else is aboard, and their shares | Drop out, until the car leaves their town |
| The trip's driver | Every request for it, who has paid, and their messages with each person who asked | Accept, decline and remove passengers, edit or cancel the trip, report a delay, and mark shares as paid |
| Staff and admins | Also everyone's email address, but no more of a trip than any member | Invite people, and disable accounts, which takes those out of their trips as above. Admins give roles |

## Other rules

### Posting and editing
- A trip has 2 to 12 towns and 1 to 8 spare seats, and leaves within a year. It may pass through a town twice, but not twice in a row. It has minutes for every stretch or for none, each a whole number from 1 to 1,440.
- A town needs a visible letter or digit, in any script. A trip that was saved without one still opens, but any edit has to mend that town. So it can't be edited while anyone is waiting or seated, though it can be canceled.
- While anyone is waiting or has a seat, a trip can be put off, and minutes can be added to it, but they can't be emptied.
- The trip form shows "—" for both of its figures while a cost can't be read or is out of range, and for "Your share if full" while the seats aren't from 1 to 8. An empty cost counts as 0.
- From 320 pixels wide, every form for a trip shows any allowed cost and minutes in full, with no word broken in a label, and no scrolling sideways.

### Times and delays
- A town's time is the departure, plus the minutes before it, plus each delay that was reported at it or before it. Once the server's clock reaches that time, the car "has left" the town, and the stretch from it has begun. A trip with no minutes shows only its departure, and leaves all of its towns then.
- If the clock is set back, a stretch may reopen. That never happens to one before the town where a paid passenger gets out, to the first stretch of a trip with a delay, or to a trip with no minutes while anyone is marked as paid.
- A delay is a whole number of minutes from 1 to 240, and delays add up. The form shows the town's new time, and the route says how late each town is. "Post it again" and "Post the way back" use the planned minutes.
- A delay is refused at a town whose time has passed, even if the driver is still stuck short of it. They can report it at the next town, if there is one.
- Times are shown in the time zone of the reader's device. A town's time has its date if that isn't the departure's, and a listing's other times if that isn't its pickup's.

### The board and My trips
- A trip is on the board until its last stretch begins. The board's order and "On or after" go by the pickup time of the part that's offered.
- A search ignores case and accents. It uses a town with just the name that was typed, and otherwise any whose name contains it. Searches and suggestions then pass over the towns that the car has left, so a search from "Porto" never offers Porto de Mós in its place. A blank From means the first town that the car hasn't left.
- Of the parts that fit a search, a listing offers the one with the fewest stretches, and then the earliest. Only the driver and anyone waiting or seated get that part when it's full and another isn't. A waiting or seated reader is also given their own towns, with their pickup time if the trip has minutes, and "You had a seat" from the time of the town where they get out.
- My trips shows, and orders by, the pickup time of anyone waiting or seated. It uses the departure for the driver, for anyone who is out or wasn't answered, and on a canceled trip. A trip is under "Coming up" until its last town's time, and its heading says "On the way" from departure until then.
- The later pages of both lists divide the trips as they stood when the first was read, so a car that leaves a town meanwhile isn't listed twice, or missed. A trip that's put off or delayed meanwhile goes by its new time, and may be listed again. One whose seats change goes by its new part, so the board may list it again or pass over it.

### Requests and shares
- Nobody can ask for a stretch that's full. A request that was made before it filled up keeps waiting, in case a seat comes free.
- A request that's still waiting when the car leaves its town lapses as "Not answered", with no news and nothing to pay.
- Someone who was declined or removed, who dropped out or whose request lapsed may ask again. Someone who has got out can't get in again further on.
- With no towns, the request form opens at the first that the car hasn't left. Once the car has left the town in the form, however that got there, the form says so, quotes no price, and asks for nothing until they pick a later one. There's no form once the last stretch has begun. A request that arrives too late is told which town the car has left, even if the trip is off the board by then, so long as its screen had the current plan and times.
- Until their share is final, a passenger sees it with their "at most", which stays the same as stretches begin. Only a final share counts as "To pay" or "to collect".
- A canceled trip still shows its fuel and tolls, but no fares, pickups or drop-offs. A seat is only called free on a stretch that hasn't begun, and not on a canceled trip, or one whose driver was disabled on the way.

### Old screens and lost replies
- A request or a delay is refused if the trip has been edited or delayed since its screen showed it.
- If the reply to a press is lost, pressing again counts once. But once the screen has shown that it took effect, and then that this is over, one more press does what its button says. "Edit trip" and "Invite someone" start afresh as soon as they show that it took effect.

### Messages and news
- A conversation holds up to 500 messages, and stays open after a request is closed or the trip is over.
- News replaces older news on the same topic, from the same person and about the same trip. It counts as read once its trip or conversation has been opened. The list has up to 50 items, with the unread first.
- A delay is news to everyone waiting or seated who gets in or out at a town that it moved. It's a topic of its own.
- A disabling is news to everyone who loses a request or a seat by it, and to the driver of each trip that a passenger is withdrawn from. It counts as coming from the disabled person, and never names who disabled them.
- News is also emailed, with no names or towns in it, even if it was just read on the screen. Each decision on a seat, each cancellation and all news of a disabling is. Anything else is only emailed if the news that it replaces has been read.
- An email is left out if its news no longer stands when it can be sent. That covers a decision on a seat, a change to a trip that's been canceled since, and that a disabled passenger won't be riding, once they've asked again and haven't withdrawn again.

### Accounts
- A member may add 100 trips, 100 requests and 500 messages a day. Each count starts again 24 hours after its first use.
- The Disable button asks first, and tells staff nothing about the person's trips. Someone who is out because their driver was disabled on the way is listed as "No pickup".
- Enabling an account brings nothing back. Its owner may post and ask again.
- An account that an earlier release disabled is still in its trips. Until it's enabled, those that it drives are off the board, with a warning on the trip's screen for whoever had asked, and its waiting requests can be declined but not accepted. To take it out of its trips, staff enable it and disable it again.
