# Notes

## Open questions
None.

## Rules that must always hold
1. While a resident is recorded as able to decide about a subject, only their own answer counts, whether they give it on a screen or aloud.
2. Otherwise only the first reachable deputy in their order for that subject may answer. A fallback deputy is asked only when everyone ahead is unreachable. If nobody is left, nobody answers.
3. An answer from someone whose authority ended after they opened the question is refused. That holds even if it has since come back: they have to look at the question again.
4. Every open question is on the screen of the person who may answer it, and moves when that changes.
5. Every answer is kept with a receipt that says why that person had authority at that moment.
6. A question gets at most one answer, and none once it's withdrawn. Its words, where it has been, its answer and its receipt are never changed or removed.
7. Only the resident chooses their deputies while they can decide, on a screen or aloud. Otherwise only the manager can, on written grounds, which each receipt that rests on that order cites.
8. Only staff add residents and their contacts, record who can decide, and post or withdraw questions. Staff never answer one in their own name, and can't write down a deputy's answer. No resident or contact is staff, and no resident is a contact, so neither staff nor residents are deputies.
9. Only staff, or the deputy themselves, record that a deputy is unreachable or is back.
10. Each change to a resident's ability or deputies, to who their contacts are or whether they can be reached, or to whether they live here, goes in their history. That is never changed or removed.
11. A resident's or a contact's name is never changed, since deputies are chosen by name and receipts give names. Nor is anyone's email address, since whoever could change it could sign in as them. For the same reason, a resident who was added with no address is never given an account.
12. No deputy ever learns from the app what a resident answered for themselves, aloud or on a screen. A deputy doesn't see a question while it's with the resident, or ever again if it was answered or withdrawn there. To them it's as if it didn't exist, except that a late answer is refused because their authority ended.
13. A resident who can decide is always shown when their deputies weren't their own choice. For each such subject, their first screen has a notice with the deputies, and who entered the order, when and from what document. It stays until they keep them or choose others, and the manager's order is in force meanwhile. If they live here and can't sign in, the board lists each such order with the same details, for staff to check with them.
14. Nothing spoken counts unless two different members of staff vouched for it, each signed in as themselves, and its record names both. One writes a note and names the other as its witness. The note has no effect until that witness confirms that very note.
15. A spoken answer or order counts only if the resident was able to decide about that subject the whole time from its writing to its confirming.
16. Nobody sees more than this table gives them, even as part of a total.

| Who | Sees | Does |
|-|-|-|
| A resident | Their own questions, receipts, contacts, deputies and history, and the waiting notes of what they said | Answers, and chooses their deputies, for the subjects that they can decide about |
| A deputy | Each order that names them, and who answers for that subject now. The questions on those subjects that were put to them, or went past them while they were away, except as rule 12 says, and except while the resident is moved out. Always, the questions that they answered | Answers when it's their turn, and says when they're away or back |
| Staff | Everything | See rules 8, 9 and 14. They also invite and disable residents and contacts |
| The manager (the role `admin`) | Everything | What staff do, and gives roles. See rule 7 too |
| Anyone else | The sign-in form | Nothing. People join only by invitation |

17. The total that's been agreed is exact to the penny. It never counts a no, an open or withdrawn question, another resident's, or one answer twice.
18. Showing earlier answers changes nothing. It marks no other question as opened, and never stops someone from answering.
19. Nobody but staff and its writer is ever sent the note on an absence, in a history, on a receipt or anywhere else, whatever the table gives them. Others still see that the deputy is unreachable, until when, and who recorded it and when. The note stays saved.
20. A contact who can sign in is told when staff record them as unreachable, and can always see that on their first screen and say that they're back. That holds whether or not an order names them, or their resident lives here.
21. The place shown beside a deputy is the place that's saved. The places run from 1 with no gaps, even if a contact is removed while an order is being chosen or written down.

## Other rules that a user would notice
- The subjects are spending, outings and visitors. Ability to decide is recorded for each one separately, and a new resident is presumed able.
- The reason that staff give for that record is only in the resident's history. Deputies and receipts get who recorded it and when.
- Deputies are chosen from the resident's contacts, whom staff add. Being a contact gives no authority by itself. A contact can't be removed while an order names them.
- The manager can give a new document for an order that a manager entered, without changing its deputies.
- A resident who keeps a manager's order, or saves the same deputies again, makes it their own. That goes in their history and counts among their 30 changes. Later receipts say that they chose it, and earlier ones don't change. Saving an order that's already their own does nothing.
- When a record of ability gives a resident back one or more subjects whose orders a manager entered, they get one email that asks them to sign in and check their deputies. It has a link, and no names, subjects or document.
- A deputy is unreachable for all of their residents at once, either until a given time or until someone says that they're back.
- Each time staff record that a contact is unreachable, even in place of another absence, that contact gets one email, whether or not they've accepted their invitation. It asks them to sign in and say when they're back, and has a link to their first screen, and no names, subjects or note. There's none for their own record, a refused one, the end of an absence, or the disabling of their account.
- With no orders to list, a contact's first screen says "You aren't a deputy for anyone who lives here.", and doesn't offer "I'm away". An absence outlasts being a contact, so someone who has been removed is still shown theirs, and can end it.
- For now, a deputy who doesn't reply isn't unreachable. An overdue question stays with them until it's recorded that they are.
- A resident may be added with no address. Nobody can sign in as them, and they get no mail. Each one who is added that way is a new resident, whatever their name, so one who returns is moved back in from their own screen. A contact needs an address.
- One member of staff may add a resident or a contact, with nobody's approval, and any manager may demote or disable another.
- Disabling a contact's account records them as unreachable. They stay so until it's enabled and someone says that they're back.
- In any 24 hours, a deputy can record 30 absences of their own, and a resident can make 30 changes to their deputies. Answering, saying that one is back, and what staff do have no limit.
- An answer is yes or no, with an optional comment. To change a question, staff withdraw it and post another.
- A question can't be needed by a time that has passed. One that's overdue can still be answered.
- Whoever can see a question can see whether the person who has it has opened it.
- A question stays with someone who can't sign in. The board lists it under "Needs your attention", and there, on its own screen and on its resident's it says "Ask in person" if they have no account, "Account disabled", or else "Hasn't accepted their invitation". Only staff are told that, and it goes once the person can sign in. The board's counts still have it with that person.
- Words wrap within their card, even inside a long link, and from 320 px wide up no screen scrolls sideways. Only the reader's own name in the top bar is shortened. On a wide screen, a table with a name or an address that's too long for it scrolls within its own box.
- Costs are in pounds, and times are shown in the reader's own time zone.
- Whoever a question comes to is sent an email with a link, which says nothing of the resident or the question.
- A disabled account is sent no email about questions, deputies, notes or absences, then or later.
- A resident can be moved out once they have no open questions. Their records stay, and nothing more can be asked for them unless they move back in. Nobody moves in, or back in, while their account is disabled.

### Earlier answers
- An open question's screen lists up to three of that resident's answered questions on the same subject, out of those that the reader may see. The most recently answered comes first, and on a tie the one posted later. With none, it says "No earlier answers". A closed question's screen has no such list.
- Each has its title, yes or no, who answered, the date and any cost, and links to its own screen. A spoken answer is the resident's, and is listed from when it's confirmed.
- A question about spending also says "Agreed in the last 30 days". That adds up the costs of all such questions, listed or not, that were answered yes less than 720 hours ago. One that grows too old may stay in the total until the screen is next opened.
- If the open question has a cost, even £0.00, "With this one" is the total plus that cost.
- A deputy's list and total have only the questions that they may see, so their total can be lower than the one that staff see. They're always told that these cover only the answers that they can see, whether or not there are others.
- They follow new answers without a reload. On a phone they come below the answer form.

### Notes of what a resident said
- Staff can write one for any resident who lives here, with or without an account, on a subject that they can decide about. Managers count as staff. The witness is another member of staff who can sign in.
- A note of an answer has yes or no, and the resident's own words, which are required and become the answer's comment.
- A note of an order follows the rules for any order, and may keep a manager's. It's refused if it repeats one that's already the resident's own, or names nobody where there has never been an order.
- Writing is refused if, since the writer opened it, the order has changed or the question has left the resident, even if it came back. It's also refused while another note waits for that question or order.
- The board lists the waiting notes: first those that the reader is to witness, and otherwise the oldest first. A question with one says "Waiting for Omar to confirm", with the witness's name, in place of any flag about signing in or asking in person. It stays in the same part of the board.
- Only the named witness can confirm or reject a note. Confirming is refused unless the writer is still staff and can sign in, and the note goes on waiting. Any member of staff can cancel one, and nobody else can, not even its resident.
- A rejected note goes in the resident's history, with what it said and both names. One that's canceled or lapses leaves no entry.
- A note lapses for good 24 hours after it was written, or when the resident is recorded unable about its subject, they move out, its question closes, its order changes, or a contact that it names is removed.
- Once it's confirmed, the answer or order is the resident's own, dated from that moment, and lists give them as the one who answered. The answer's receipt says that they spoke it, who wrote it down, who witnessed it, and when each did. An order says the same wherever it's said who chose it, so its deputies see that too.
- A spoken order clears the resident's notice, and isn't among their 30 changes a day.
- A resident who can sign in when a note is confirmed gets one email. It has a link to the question or to their deputies, and no names, subject or words.
