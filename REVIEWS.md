# Reviews

## 2027-01-08, of c5ed281
Two bugs, both in what the page shows. I found none in the shares, the seats, the delays or who may see what.

Each case has Ann driving Lisbon, Santarém, Coimbra, Porto, at €10.01, €20.00 and €15.50, with 2 seats. The towns are at 16:30, 17:20, 18:40 and 19:55.

### Bugs
**1. "Ask to ride" asks for towns that the passenger didn't pick, if the car leaves theirs while the form is open.**
- Input: at 17:19 Ed opens the trip, and picks "Get in at" Santarém and "Get out at" Coimbra, for €10.00. At 17:20:05 he presses "Ask to ride".
- Right answer: he's told "The car has already left Santarém.", and nothing is asked for until he picks other towns. NOTES.md says that someone who asks too late is told which town the car has left, and that nobody is put on a stretch that they didn't ask for.
- What it did: both of his choices changed by themselves, with no message, and that one press asked for Coimbra → Porto, which has no stretch in common with what he picked. Ann accepted, and from 18:40 his My trips said "To pay", €7.75. The form and the panel after it do show the new towns, so he can drop out if he notices.
- Also: someone who opens the "Lisbon → Santarém" listing at 16:29, and presses just after 16:30, asks for Santarém → Porto at €17.75.

**2. The board says "You have a seat" on a part of the trip where the reader has none.**
- Input: Bo has a seat from Lisbon to Santarém, and gets out at 17:20. At 18:00 he searches from Coimbra to Porto.
- Right answer: the listing doesn't tell him that he has a seat for that ride. He has none, and can't get one, since someone who has got out can't get in again.
- What it did: "6:40 PM to 7:55 PM, Coimbra → Porto, You have a seat", with nothing about his own towns. Only the trip's screen shows those.
- Also: before departure, Cy has a seat from Coimbra at 18:40, and his board says "4:30 PM, Lisbon → Porto, You have a seat". src/board.tests expects the badge in a case like this one.

### For the owner to decide
I saw each of these. The first five follow NOTES.md.
- **A driver who reports late leaves a passenger paying for a car that hasn't come.** Cy has a seat from Santarém, and Ann is stuck short of it. At 17:21 she can't report a delay there, and he can't drop out. Both are told "The car has already left Santarém.", and his €17.75 stands. This is the open question in NOTES.md.
- **If a driver is disabled just after a trip with no minutes leaves, those further on aren't warned.** Flo has a seat from Coimbra, and Ann is disabled at 16:31. Flo gets no news, and is told to pay Ann €7.75.
- **A trip can be put off by days with no email.** Ann puts it off by a day, and Cy is emailed but doesn't open the app. She puts it off by three more, and he gets no second email.
- **One side can fill a conversation for good.** Di, who was declined, sends 500 messages. Ann then can't write to her: "This conversation is full."
- **Someone who has got out can't ride again further on.** Their request is refused with "You've already asked to ride in this trip."
- **A search offers only one pass of a route that repeats.** On Lisbon, Santarém, Lisbon, Santarém with the first stretch full, a search from Lisbon to Santarém says "Full", though the 18:40 pass is empty.
- **"Mark all as read" marks only the 50 that are listed.** With 60 unread, 10 stay unread.

### What else I tried
- **The page, in scenes:** a delay whose replies are lost for two minutes, which counts once and warns before a second; the delay form and the confirmations left open as a town's time passes; odd minutes and costs, also in Portuguese, German and Arabic; both of Lisbon's clock changes; accents, markup and the longest text at a phone's width; odd addresses and cursors; huge and repeated stretch ids; and drafts across trips and conversations.
- **The built server:** a visitor and a stranger; delays out of range; eight copies of one delay racing eight acceptances on the largest trip; searches over 900 of the largest trips, which took 13 ms; and a restart.
- **Not tried:** a real mail relay, a damaged data folder, or data from an earlier release.
