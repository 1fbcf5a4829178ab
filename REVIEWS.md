# Reviews

## 2027-01-09, second review, of a8924d7
Three minor bugs, all on the page. I found no answer taken from the wrong person, no wrong sum, no leak, no lost data and no panic.

### What I tried
I read the server and the page, and used the built server, by its calls and in Chromium, where the review below hadn't looked.
- **Hands on the page:** double clicks where another row slides under the pointer, dragging deputies, a date with no time, jumping between two questions or two residents by the browser's history, a half-written question across a reload and a change of resident, odd searches and page numbers, and the main screens from 320 to 1,000 px wide.
- **Accounts:** being demoted or disabled with a screen or a dialog open, Back after signing out, a run of wrong passwords, and restarting with a disabled or demoted manager's ADMIN_EMAIL.
- **Many at once:** 94,000 random calls from ten callers, with accounts disabled, contacts removed and residents moved out among them, and then a kill. None got a 500. All 1,522 answers that were accepted on a screen were still there, each with a receipt that leads to whoever gave it.
- **Running it:** upgrading from each of the last two releases under a half-written answer, and going back. A log that's cut short or damaged, and a second server on the same folder, are all refused at start. Plain HTTP under a local name works, though with six or more windows showing at once, a new one can take 21 s to open. Background tabs don't do that.
- **Not tried:** `stet deploy docker` and out/backup, which need tools that this copy of Stet lacks.

The last review's closing note had a long scene stop with "more than 1000 requests with no time passing". That isn't this app's doing. Stet's own starter does the same at `wait(120h)`, once it calls `follow_changes`.

### Bugs
1. **A deputy is told that nobody has named them, and can't say that they're back (minor).**
   - Input: Sarah is Edith's deputy for spending and outings, and nobody else's. She says that she's away, with no end. Staff move Edith out, as for a stay in hospital. Sarah opens her first screen.
   - Right: nothing untrue. Both orders still name her, and count again if Edith returns. She's still recorded as unreachable, and rules 9 and 16 let her say that she's back.
   - Seen: "Nobody has named you as a deputy yet." Her absence isn't shown, and there's no "I'm back". When Edith moves back in, Sarah is still unreachable.
2. **The dialog for choosing deputies can show the wrong places (minor).**
   - Input: Edith opens "Choose deputies" for outings, which has Sarah, Tom and June. She adds Zed, and drags him to the top. Staff then remove Zed as a contact. She drags June to the top, and saves.
   - Right: June, Sarah and Tom are numbered 1, 2 and 3, since that's the order that will be saved.
   - Seen: they're numbered 2, 3 and 4. June is shown as 2, and is saved as the first deputy.
3. **An absence with an end makes a resident's screen scroll sideways on a small phone (minor).**
   - Input: Tom is away until 22 Jan 2027, 18:00. Edith opens "My deputies" on a 360 px phone.
   - Right: the words wrap, as they do in her history just below.
   - Seen: under "Trusted contacts", the line is cut off after "22 Jan 2027, 18", and the page is 386 px wide.

### For the owner to decide
I saw each of these happen. They follow the rules as they're written, and are in addition to the six below. Worst first.
1. **A deputy isn't told that staff have marked them unreachable.** Priya records "No reply to three calls" for Tom, and leaves the end blank. Sarah then agrees to three things at £900 each. Tom gets no mail about the record or the questions. Mail is what brings a deputy to the app, so he may be passed over for good without knowing.
2. **The board's "Unreachable deputies" fills with people who can't be cleared.** Edith moves out while recorded as able, and staff disable her account and Tom's. Tom is then listed, though he's a deputy for nobody who lives here. "Mark as back" is refused since he's disabled, removing him since he's on her order, and the manager's change to that order with "Only Edith can choose these deputies". Staff would have to leave his account enabled, or record something untrue.
3. **An absence can't be lengthened or corrected without saying that the deputy is back.** Tom's holiday runs on, and his screen and staff's offer only to end it. So he presses "I'm back", and then "I'm away". Edith's history says for good that "Tom can be reached again". Her question passes to him and back, both deputies are mailed, and Sarah, who had chosen her answer, has to open it again.
4. **A former resident can never be a contact under their own address.** Walter stays for a while, and goes home. When his wife moves in, adding him as her contact is refused with "A resident can't be a contact." No step undoes that, so he needs a second address to be her deputy.
5. **A resident who returns is still recorded unable.** Edith is recorded unable during a delirium, and moves out. Staff later use "Add a resident" with the same address, and her first question goes to Tom. Nothing asks them to assess her again. Nor can a review that finds her still unable be recorded, since it's refused with "That's what is already recorded."
6. **A note about one resident's deputy goes in another resident's history.** Tom is a contact of Edith and of Arthur. Priya marks him unreachable with "No reply about Edith's hip operation". Arthur can read that in his own history, which is never changed. The form says "Residents and other deputies can read this", but not that those may be another family.
7. **"Opened" can mean only that a screen was left on.** Tom leaves a question showing while it's with Sarah. When his absence runs out, it's marked as opened by him 25 ms later, with nobody there. Staff who read that may not ring him.

## 2027-01-09, of 60c86e8
One small bug, in the layout. I found no answer taken from the wrong person, no wrong sum, no leak, no lost data and no panic.

### What I tried
I read the server and the page, and used the built server, by its calls and in Chromium, as well as scenes.
- **Stale screens:** a half-written answer when authority ends and comes back, with Back, a reload, a hidden tab, no network and an ended session. Two members of staff sharing a browser. The total across 720 hours, reached by a link and by Back.
- **Odd input:** costs such as "£24", "24,50", "1,200" and "1.005", some in five languages. A total past 2^53 pence. Times in the year 9999 and later, and in the hour that summer time skips. Addresses with capitals, spaces and accents. The longest names and texts, with markup in them, on a phone. A printed receipt.
- **The server:** a visitor and another resident's deputy asking for a question. Two managers demoting each other at once, 60 times. An absence that runs out while the server is down. ADMIN_EMAIL set to a deputy's address. A mail relay that's down, or refuses one address.
- **Size:** 100 residents, 300 contacts, 30,000 answers and 500 open questions. The slowest query took 67 ms, and a restart 0.2 s.

### Bugs
1. **A link in an order's document runs out of its card (minor).**
   - Input: Edith can't decide about spending. The manager saves her deputies with the document "Power of attorney, scanned at https://files.example.com/residents/edith_hale/legal/lasting_power_of_attorney_2025.pdf". Tom opens a question, and answers it.
   - Right: the words wrap, as they do in her history. The receipt has to cite that document (rule 7), so it should be readable there.
   - Seen: on Edith's screen, 1,200 px wide, the end of the link is hidden under the Outings card. On the receipt it runs out of the card and past the window's edge. On a 390 px phone, Tom's question becomes 620 px wide, and scrolls sideways.

### For the owner to decide
Each of these follows the rules as they're written, and could still hurt someone. Worst first.
1. **A deputy's total can be far too low.** Edith agrees to £400 herself, and is then recorded unable. Tom agrees to an armchair at £900, and goes away. Sarah, his fallback, is asked about another at £900. She reads "No earlier answers", "Agreed in the last 30 days: £0.00" and "With this one: £900.00". Staff are sent £1,300 and £2,200. Her only warning is the small print that every deputy always gets. This is NOTES.md's open question, but it's wider than a resident's own answers: Tom's £900 is hidden too, and rule 12 doesn't ask for that. Should a deputy be told what other deputies have agreed?
2. **One manager can answer for a resident alone, and name a colleague as the witness.** Ann invites a second address of her own as staff, and calls it "Omar", though there's an Omar already. She writes down Edith's yes, and confirms it from that account. The receipt says "written down by Ann" and "witnessed by Omar", just as if he had. README.md admits the second account, but not that it can take a colleague's name. For Mabel, who has no account and so gets no mail, a manager also added a new contact, recorded her unable and made that contact her deputy, who agreed to £5,000. Nobody else had to approve any step.
3. **People with the same name look the same.** With a Mary Smith in room 4 and another in room 17, the board, the question, the witness's screen and the receipt all say only "Mary Smith". Staff who are told to "Ask in person" could ask the wrong one. With two contacts called John Hale, a witness is asked to confirm "Chose John Hale, then John Hale".
4. **A former resident's deputy can't move in under their own address.** Walter is Mabel's deputy, and she moves out while recorded as able. Admitting him is refused until he's removed as her contact, and that until he's off her order. The manager is told "Only Mabel can choose these deputies", and a note is refused with "Mabel has moved out". If she has died or has no account, staff would have to record something untrue, or give him another address or none.
5. **A spoken answer can lapse with nobody told.** Priya writes down Mabel's no, and Omar, the witness, doesn't sign in for a day. He gets no mail. The note then goes, and leaves nothing in her history.
6. **A silent deputy holds a question for ever.** Three weeks after it was needed, it's still with Tom, unopened. He has had one mail, and Sarah can't see it. The board counts it as overdue, but doesn't put it under "Needs your attention".

### What's called proved
In a scratch copy I made six slips, and `stet prove` passed with all of them. The committed code has none of them. The tests caught each but the first.
1. `State.subjects_of_deputy` leaves out visitors, so nothing would stop a deputy for visitors from being removed as a contact.
2. `State.has_part` leaves out contacts, so nothing would stop their names from changing.
3. `access.contacts` gives a resident every resident's contacts.
4. A note has the wrong name for its writer.
5. `order_mail.queue` queues nothing.
6. `questions.one` sends "Who may answer" for the wrong subject.
