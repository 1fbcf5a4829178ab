# Reviews

## 2027-01-09, of 60c86e8
One small bug, in the layout. I found no answer taken from the wrong person, no wrong sum, no leak, no lost data and no panic.

### What I tried
I read the server and the page, and used the built server, by its calls and in Chromium, as well as scenes.
- **Stale screens:** a half-written answer when authority ends and comes back, with Back, a reload, a hidden tab, no network and an ended session. Two members of staff sharing a browser. The total across 720 hours, reached by a link and by Back.
- **Odd input:** costs such as "£24", "24,50", "1,200" and "1.005", some in five languages. A total past 2^53 pence. Times in the year 9999 and later, and in the hour that summer time skips. Addresses with capitals, spaces and accents. The longest names and texts, with markup in them, on a phone. A printed receipt.
- **The server:** a visitor and another resident's deputy asking for a question. Two managers demoting each other at once, 60 times. An absence that runs out while the server is down. ADMIN_EMAIL set to a deputy's address. A mail relay that's down, or refuses one address.
- **Size:** 100 residents, 300 contacts, 30,000 answers and 500 open questions. The slowest query took 67 ms, and a restart 0.2 s.

### Bugs
1. **A link in an order's document runs out of its card (minor).**
   - Input: Edith can't decide about spending. The manager saves her deputies with the document "Power of attorney, scanned at https://files.example.com/residents/edith_hale/legal/lasting_power_of_attorney_2025.pdf". Tom opens a question, and answers it.
   - Right: the words wrap, as they do in her history. The receipt has to cite that document (rule 7), so it should be readable there.
   - Seen: on Edith's screen, 1,200 px wide, the end of the link is hidden under the Outings card. On the receipt it runs out of the card and past the window's edge. On a 390 px phone, Tom's question becomes 620 px wide, and scrolls sideways.

### For the owner to decide
Each of these follows the rules as they're written, and could still hurt someone. Worst first.
1. **A deputy's total can be far too low.** Edith agrees to £400 herself, and is then recorded unable. Tom agrees to an armchair at £900, and goes away. Sarah, his fallback, is asked about another at £900. She reads "No earlier answers", "Agreed in the last 30 days: £0.00" and "With this one: £900.00". Staff are sent £1,300 and £2,200. Her only warning is the small print that every deputy always gets. This is NOTES.md's open question, but it's wider than a resident's own answers: Tom's £900 is hidden too, and rule 12 doesn't ask for that. Should a deputy be told what other deputies have agreed?
2. **One manager can answer for a resident alone, and name a colleague as the witness.** Ann invites a second address of her own as staff, and calls it "Omar", though there's an Omar already. She writes down Edith's yes, and confirms it from that account. The receipt says "written down by Ann" and "witnessed by Omar", just as if he had. README.md admits the second account, but not that it can take a colleague's name. For Mabel, who has no account and so gets no mail, a manager also added a new contact, recorded her unable and made that contact her deputy, who agreed to £5,000. Nobody else had to approve any step.
3. **People with the same name look the same.** With a Mary Smith in room 4 and another in room 17, the board, the question, the witness's screen and the receipt all say only "Mary Smith". Staff who are told to "Ask in person" could ask the wrong one. With two contacts called John Hale, a witness is asked to confirm "Chose John Hale, then John Hale".
4. **A former resident's deputy can't move in under their own address.** Walter is Mabel's deputy, and she moves out while recorded as able. Admitting him is refused until he's removed as her contact, and that until he's off her order. The manager is told "Only Mabel can choose these deputies", and a note is refused with "Mabel has moved out". If she has died or has no account, staff would have to record something untrue, or give him another address or none.
5. **A spoken answer can lapse with nobody told.** Priya writes down Mabel's no, and Omar, the witness, doesn't sign in for a day. He gets no mail. The note then goes, and leaves nothing in her history.
6. **A silent deputy holds a question for ever.** Three weeks after it was needed, it's still with Tom, unopened. He has had one mail, and Sarah can't see it. The board counts it as overdue, but doesn't put it under "Needs your attention".

### What's called proved
In a scratch copy I made six slips, and `stet prove` passed with all of them. The committed code has none of them. The tests caught each but the first.
1. `State.subjects_of_deputy` leaves out visitors, so nothing would stop a deputy for visitors from being removed as a contact.
2. `State.has_part` leaves out contacts, so nothing would stop their names from changing.
3. `access.contacts` gives a resident every resident's contacts.
4. A note has the wrong name for its writer.
5. `order_mail.queue` queues nothing.
6. `questions.one` sends "Who may answer" for the wrong subject.
