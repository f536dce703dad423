# Reviews

## 2027-01-08, of c5ed281
Two bugs, both in what the page shows. I found none in the shares, the seats, the delays or who may see what.

Each case has Ann driving Lisbon, Santarém, Coimbra, Porto, at €10.01, €20.00 and €15.50, with 2 seats. The towns are at 16:30, 17:20, 18:40 and 19:55.

### Bugs
**1. "Ask to ride" asks for towns that the passenger didn't pick, if the car leaves theirs while the form is open.**
- Input: at 17:19 Ed opens the trip, and picks "Get in at" Santarém and "Get out at" Coimbra, for €10.00. At 17:20:05 he presses "Ask to ride".
- Right answer: he's told "The car has already left Santarém.", and nothing is asked for until he picks other towns. NOTES.md says that someone who asks too late is told which town the car has left, and that nobody is put on a stretch that they didn't ask for.
- What it did: both of his choices changed by themselves, with no message, and that one press asked for Coimbra → Porto, which has no stretch in common with what he picked. Ann accepted, and from 18:40 his My trips said "To pay", €7.75. The form and the panel after it do show the new towns, so he can drop out if he notices.
- Also: someone who opens the "Lisbon → Santarém" listing at 16:29, and presses just after 16:30, asks for Santarém → Porto at €17.75.

**2. The board says "You have a seat" on a part of the trip where the reader has none.**
- Input: Bo has a seat from Lisbon to Santarém, and gets out at 17:20. At 18:00 he searches from Coimbra to Porto.
- Right answer: the listing doesn't tell him that he has a seat for that ride. He has none, and can't get one, since someone who has got out can't get in again.
- What it did: "6:40 PM to 7:55 PM, Coimbra → Porto, You have a seat", with nothing about his own towns. Only the trip's screen shows those.
- Also: before departure, Cy has a seat from Coimbra at 18:40, and his board says "4:30 PM, Lisbon → Porto, You have a seat". src/board.tests expects the badge in a case like this one.

### For the owner to decide
I saw each of these. The first five follow NOTES.md.
- **A driver who reports late leaves a passenger paying for a car that hasn't come.** Cy has a seat from Santarém, and Ann is stuck short of it. At 17:21 she can't report a delay there, and he can't drop out. Both are told "The car has already left Santarém.", and his €17.75 stands. This is the open question in NOTES.md.
- **If a driver is disabled just after a trip with no minutes leaves, those further on aren't warned.** Flo has a seat from Coimbra, and Ann is disabled at 16:31. Flo gets no news, and is told to pay Ann €7.75.
- **A trip can be put off by days with no email.** Ann puts it off by a day, and Cy is emailed but doesn't open the app. She puts it off by three more, and he gets no second email.
- **One side can fill a conversation for good.** Di, who was declined, sends 500 messages. Ann then can't write to her: "This conversation is full."
- **Someone who has got out can't ride again further on.** Their request is refused with "You've already asked to ride in this trip."
- **A search offers only one pass of a route that repeats.** On Lisbon, Santarém, Lisbon, Santarém with the first stretch full, a search from Lisbon to Santarém says "Full", though the 18:40 pass is empty.
- **"Mark all as read" marks only the 50 that are listed.** With 60 unread, 10 stay unread.

### What else I tried
- **The page, in scenes:** a delay whose replies are lost for two minutes, which counts once and warns before a second; the delay form and the confirmations left open as a town's time passes; odd minutes and costs, also in Portuguese, German and Arabic; both of Lisbon's clock changes; accents, markup and the longest text at a phone's width; odd addresses and cursors; huge and repeated stretch ids; and drafts across trips and conversations.
- **The built server:** a visitor and a stranger; delays out of range; eight copies of one delay racing eight acceptances on the largest trip; searches over 900 of the largest trips, which took 13 ms; and a restart.
- **Not tried:** a real mail relay, a damaged data folder, or data from an earlier release.

## 2027-01-08, of 12a3e46
A second review of the same code, which looked where the first didn't. Two more bugs, both in the page, and neither changes a share or overfills a car. The two above are still open. The trip is the same as above.

### Bugs
**1. After a request whose reply was lost, asking again later saves nothing, and the page says that it's saved.**
- Input: Bo presses "Ask to ride", and its replies are lost for 45 seconds (`tab.set_network(:lost_reply(100), only: "riding/ask")`, and then `:ok`). The request was saved, and his screen goes on to show "Waiting for an answer". Ann declines it. Three hours later, on the same screen, he presses "Ask to ride" for the same towns.
- Right answer: he's waiting again, and Ann gets the news. NOTES.md says that someone who was declined, or who dropped out, may ask again. He had seen his first request and its answer, so this one isn't a repeat.
- What it did: it said "That was the same as your earlier try, so it's been saved only once." He stayed declined, and Ann got no news. The same happens if he drops out himself in between. The panel does still show that he's out, and a second press works, as does one after a reload. `stet doc WEB.failures` describes this treatment of a repeated press.
- Also: an admin disables Ann, with the replies lost in the same way. She's enabled from another session, and posts a trip. An hour later the admin presses Disable on the same screen, confirms, and gets that message. Ann isn't disabled, and her trip isn't canceled.

**2. On a small phone, the trip form doesn't show the costs that were typed.**
- Input: open "Post a trip" 360 pixels wide. Type 15.50 for the fuel and 150.50 for the tolls, and move on to the minutes.
- Right answer: the driver can read both amounts. The page has a layout for phones, and a cost that's too low can't be raised while anyone is waiting or seated.
- What it did: both fields show "1…", and the label beside them breaks into "Minute" and "s". "Edit trip" and "Post it again" have the same rows, and cut off a saved 12.00 at 360 and 375 pixels. At 320, even 7.01 is cut to its first digit. At 390, 12.00 fits but 120.50 doesn't.

### For the owner to decide
- **A passenger is told not to count on a trip, and then to pay for it.** Bo has a seat for the whole way, on a trip with no minutes, and an earlier release disabled Ann. His trip's screen warns him, though My trips just says "You have a seat". At 16:31 the warning is gone, and he's told to pay Ann €22.75, which she can't sign in to tick off. Disabling her again before departure cancels the trip, but nothing tells staff which accounts need that.

### What else I tried
- **Earlier releases:** data from the builds of b0e102a and 59e3f7a, with seats, payments, news, messages, a disabled account and unsent mail. Trips, news and messages came through, and old requests could be withdrawn. Going back to b0e102a after a disabling is refused at startup.
- **Mail, through an SMTP relay on this machine:** a full mailbox and an unknown address, which held up nobody else's mail; deferred mail across a restart; an accented address; and a name with a line break. I didn't try TLS or a login.
- **The data folder:** a kill, a second server, a flipped bit, an empty or missing journal, and DATA_THERE with no folder. The kill lost nothing, and the rest were refused. A journal that's cut short starts with what's left, and says so in the log.
- **Accounts:** posts and requests that race a disabling, or finish arriving after it; joining or inviting with a taken, invited or disabled address; ADMIN_EMAIL set to a member's; and a session that ends mid-message, after which someone else signs in.
- **The page:** towns inserted or removed under an open request form or edit form; a price raised under a request; "Paid" and messages on a slow or dead network; news in a hidden tab; searches by date at UTC+14 and UTC−8; Polish, German and Turkish letters in the search's folding; My trips' second page; and random steps before and during a trip.
- **Not tried:** `stet release`, Docker, out/backup, or any browser but Chromium.
