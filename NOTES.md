# Notes

## Open questions
None.

## Rules that must always hold
1. While a resident is recorded as able to decide about a subject, only their own answer counts, whether they give it on a screen or aloud.
2. Otherwise only the first reachable deputy in their order for that subject may answer. A fallback deputy is asked only when everyone ahead is unreachable. If nobody is left, nobody answers.
3. An answer from someone whose authority ended after they opened the question is refused. That holds even if it has since come back: they have to look at the question again.
4. Every open question is on the screen of the person who may answer it, and moves when that changes.
5. Every answer is kept with a receipt that says why that person had authority at that moment.
6. A question gets at most one answer, and none once it's withdrawn. Its words, where it has been, its answer and its receipt are never changed or removed.
7. Only the resident chooses their deputies while they can decide, on a screen or aloud. Otherwise only the manager (the role `admin`) can, on written grounds, which each receipt that rests on that order cites. The place shown beside a deputy is the place that's saved. The places run from 1 with no gaps, even if a contact is removed while an order is being chosen or written down.
8. People join only by invitation. Only staff add residents and their contacts, invite and disable them, record who can decide, and post or withdraw questions. Managers count as staff, and only they give roles. Staff never answer a question in their own name, and can't write down a deputy's answer. No resident or contact is staff, and no resident is a contact, so neither staff nor residents are deputies.
9. Only staff, or the deputy themselves, record that a deputy is unreachable or is back. A contact who can sign in is told when staff record them as unreachable, and can always see that on their first screen and say that they're back. That holds whether or not an order names them, or their resident lives here.
10. Each change to a resident's ability or deputies, to who their contacts are or whether they can be reached, or to whether they live here, goes in their history. That is never changed or removed.
11. A resident's or a contact's name is never changed, since deputies are chosen by name and receipts give names. Nor is anyone's email address, since whoever could change it could sign in as them. For the same reason, a resident who was added with no address is never given an account.
12. A resident who can decide is always shown when their deputies weren't their own choice. For each such subject, their first screen has a notice with the deputies, and who entered the order, when and from what document. It stays until they keep them or choose others, and the manager's order is in force meanwhile. If they live here and can't sign in, the board lists each such order with the same details, for staff to check with them.
13. Nothing spoken counts unless two different members of staff vouched for it, each signed in as themselves, and its record names both. One writes a note and names the other as its witness. The note has no effect until that witness confirms that very note, and counts only if the resident was able to decide about that subject the whole time from its writing to its confirming. Today that works like this:
    - Staff can write a note for any resident who lives here, with or without an account, on a subject that they can decide about. Its witness has to be able to sign in.
    - A note of an answer has yes or no, and the resident's own words, which are required and become the answer's comment.
    - A note of an order follows the rules for any order, and may keep a manager's. It's refused if it repeats one that's already the resident's own, or names nobody where there has never been an order.
    - Writing is refused if, since the writer opened it, the order has changed or the question has left the resident, even if it came back. It's also refused while another note waits for that question or order.
    - The board lists the waiting notes: first those that the reader is to witness, and otherwise the oldest first. A question with one says "Waiting for Omar to confirm", with the witness's name, in place of any flag about signing in or asking in person.
    - Only the witness can reject a note. That goes in the resident's history, with what it said and both names. Any member of staff can cancel one, and nobody else can, not even its resident. That leaves no entry.
    - A note lapses for good, and leaves no entry, 24 hours after it was written. So it does when the resident is recorded unable about its subject, they move out, its question closes, its order changes, or a contact that it names is removed.
    - Confirming is refused unless the writer is still staff and can sign in, and the note goes on waiting.
    - Once it's confirmed, the answer or order is the resident's own, dated from that moment, and lists give them as the one who answered. The answer's receipt says that they spoke it, who wrote it down, who witnessed it, and when each did. An order says the same wherever it's said who chose it, so its deputies see that too. It clears the resident's notice.
14. Showing earlier answers changes nothing. It marks no other question as opened, and never stops someone from answering. The total that's been agreed is exact to the penny. It never counts a no, an open or withdrawn question, another resident's, or one answer twice. Today they're shown like this:
    - An open question's screen lists up to three of that resident's answered questions on the same subject. The most recently answered comes first, and on a tie the one posted later. With none, it says "No earlier answers". A closed question's screen has no such list.
    - Each has its title, yes or no, who answered, the date and any cost, and links to its own screen.
    - A question about spending also says "Agreed in the last 30 days". That adds up the costs of all such questions, listed or not, that were answered yes less than 720 hours ago. One that grows too old may stay in the total until the screen is next opened. If the open question has a cost, even £0.00, "With this one" is the total plus that cost.
    - A deputy is always told that the list and the total cover only the answers that they can see, whether or not there are others.
    - They follow new answers without a reload. On a phone they come below the answer form.
15. Nobody sees more than the table below gives them, even as part of a list or a total. Two things are kept back whatever it gives:
    - No deputy ever learns from the app what a resident answered for themselves, aloud or on a screen. A deputy doesn't see a question while it's with the resident, or ever again if it was answered or withdrawn there. To them it's as if it didn't exist, except that a late answer is refused because their authority ended.
    - Nobody but staff and its writer is ever sent the remark on an absence, which the form calls "Note", in a history, on a receipt or anywhere else. Others still see that the deputy is unreachable, until when, and who recorded it and when. The remark stays saved.

    | Who | Sees |
    |-|-|
    | A resident | Their own questions, receipts, contacts, deputies and history, and the waiting notes of what they said |
    | A deputy | Each order that names them, and who answers for that subject now. The questions on those subjects that were put to them, or went past them while they were away, except while the resident is moved out. Always, the questions that they answered |
    | Staff and the manager | Everything |
    | Anyone else | The sign-in form |

## Other rules that a user would notice

### Residents and their deputies
- Ability to decide is recorded for each subject separately, and a new resident is presumed able. The reason that staff give is only in the resident's history. Deputies and receipts get who recorded it and when.
- A resident may be added with no address. Nobody can sign in as them, and they get no mail. Each one who is added that way is a new resident, whatever their name, so one who returns is moved back in from their own screen. A contact needs an address.
- A resident can be moved out once they have no open questions. Their records stay, and nothing more can be asked for them unless they move back in. Nobody moves in, or back in, while their account is disabled.
- Deputies are chosen from the resident's contacts. Being a contact gives no authority by itself. A contact can't be removed while an order names them.
- The manager can give a new document for an order that a manager entered, without changing its deputies.
- A resident who keeps a manager's order, or saves the same deputies again, makes it their own. That goes in their history. Later receipts say that they chose it. Saving an order that's already their own does nothing.
- In any 24 hours, a deputy can record 30 absences of their own, and a resident can make 30 changes to their deputies. Keeping a manager's order is one of those, and a spoken order isn't. Answering, saying that one is back, and what staff do have no limit.

### Absences
- A deputy is unreachable for all of their residents at once, either until a given time or until someone says that they're back. One whose account was disabled stays so until it's enabled and someone says that they're back.
- With no orders to list, a contact's first screen says "You aren't a deputy for anyone who lives here.", and doesn't offer "I'm away". An absence outlasts being a contact, so someone who has been removed is still shown theirs, and can end it.

### Questions
- An answer is yes or no, with an optional comment. To change a question, staff withdraw it and post another.
- A question can't be needed by a time that has passed. One that's overdue can still be answered.
- Whoever can see a question can see whether the person who has it has opened it.
- A question stays with someone who can't sign in. The board lists it under "Needs your attention", and there, on its own screen and on its resident's it says "Ask in person" if they have no account, "Account disabled", or else "Hasn't accepted their invitation". Only staff are told that, and it goes once the person can sign in.

### Mail
Each of these has a link, and no names or subjects, and nothing that anyone typed. A disabled account is sent none of them, then or later.
- Whoever a question comes to is sent one, which links to the question.
- A resident who can sign in when a note is confirmed gets one, which links to the question or to their deputies.
- When a record of ability gives a resident back one or more subjects whose orders a manager entered, they get one that asks them to sign in and check their deputies. It links to their first screen.
- Each time staff record that a contact is unreachable, even in place of another absence, that contact gets one, whether or not they've accepted their invitation. It asks them to sign in and say when they're back, and links to their first screen. There's none for their own record, a refused one, or the end of an absence.

### Screens
- Costs are in pounds, and times are shown in the reader's own time zone.
- Words wrap within their card, even inside a long link, and from 320 px wide up no screen scrolls sideways. Only the reader's own name in the top bar is shortened. On a wide screen, a table with a name or an address that's too long for it scrolls within its own box.
