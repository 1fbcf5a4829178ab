# What's proved and what's tested, exactly
README.md has the short account. NOTES.md has the rules themselves.

## What's proved
The proofs are about what the server saves and sends. They take the word of Stet's libraries for the store, and for who is signed in. They also share these gaps:
- Everything on the page is only tested, including how a receipt and a sum of money are written out.
- Where a record says who made it, the account is proved. The name that's shown for it is only tested, as for a note's writer and witness, and so are the names in "Where it has been". The names of the person who answered, and of the deputies ahead of them, are proved.
- Where an email is promised, it's proved that the app asks for one. That it's queued and sent, to the right person and with the right words, is only tested.

A *turn* is a stretch of time for which a question is with one person, or with nobody. An *order* is a resident's list of deputies for one subject. A *note* is what staff wrote down of a resident's words, while it waits for its witness. A *remark* is what was typed when a deputy was recorded as unreachable, and a *caption* is the reason, document or remark on an entry in a history.

### Of every change
These hold for every change, whether a person or a timer makes it, and are checked again as it's saved. They say nothing of what another release saved. A new release checks that data only against the last three.
- While a resident is recorded as able to decide, only their own answer is saved, from their account or spoken. Otherwise only the answer of the first reachable deputy in their order is. An answer in the name of a member of staff never is.
- A spoken answer or order is saved only by the witness of a waiting note that says just that, within 24 hours of its writing. The witness is staff then, and isn't the writer. The record counts as the resident's, and says who wrote it, who witnessed it, and when each did.
- Only staff write a note, each as themselves, and nobody rewrites one. Only staff remove one that hasn't lapsed.
- What's spoken counts only if the resident was able from its writing to its confirming. A note lapses once they're recorded unable about its subject, they move out, or it's 24 hours old. It also lapses if its question closes or changes hands, its order changes, or someone it names is no longer a contact.
- After every change, each open question is with the person who may answer it, or with nobody if nobody may. A turn ends just when its holder's authority does, and an answer is saved only for the current turn. That the page sends the turn in which the person opened the question is only tested.
- "Where it has been" is true. Each turn begins at the time that it gives, with someone who could answer then, or with nobody if nobody could. Only its holder can mark it as opened, and it's never rewritten.
- An open question reaches a deputy just when the resident can't decide and everyone ahead is away. A closed one reaches nobody new.
- A receipt shows that the person who answered was the one who could. It has the question's resident and subject, and the resident's record of ability. For a deputy, it has who set the order, and the name, relationship and absence of everyone ahead. All of that is as it stood then.
- A question's words, its answer or withdrawal, and the entries in a history are never changed or removed.
- A change of ability, order or absence, a contact who is added or removed, and a move in or out each add an entry that says so to the history of each resident concerned. A spoken order's entry names its writer and its witness. An entry's caption is only tested, and so is that no other entries are added.
- Only the resident changes an order while they can decide, from their account or aloud, and otherwise only a manager, with grounds.
- Only staff add residents and contacts, record ability, post or withdraw questions, or set someone else's name. Only staff or the deputy record an absence, or end one early.
- Each assessment, order, absence, question, answer, withdrawal and entry has the account of whoever made it, and the time. A spoken answer or order has its resident in place of that account, as above.
- A resident's or a contact's name is never changed. Working out who is a resident or a contact for this is only tested.
- Every deputy is one of the resident's contacts. That's proved as an order is saved. When a contact is removed, the search for orders that name them isn't proved, and is only partly tested.
- No resident is a contact.
- A resident who has moved out has no open question.

### Of particular calls
Where these say that something is accepted, they leave out signing in, a failing disk and a panic. That any other valid change is accepted is only tested.
- An answer on a screen is accepted just when it comes from the person who may give it, in the current turn. A question is accepted just when its resident lives here and it isn't needed in the past, and a withdrawal just when its question is open.
- Confirming a note is accepted just when it's still waiting, the caller is its witness, and its writer can still sign in as staff. What then counts is what that very note says, and no other answer or order changes. The resident is emailed once if they can sign in, and otherwise not.
- Writing a note saves the answer or deputies and the witness that were sent. Writing or canceling one changes nothing but the notes, and rejecting one only those and the histories. Only its witness can reject one. Which notes are refused as they're written, and what a rejected one leaves in the history, are only tested.
- What's saved is what was sent, for an answer's choice and comment, a question's words, a withdrawal's reason, an order's deputies, the document that a manager gives for them, and an absence. For rooms and contacts' details, that's only tested.
- Recording ability changes it only for the resident and the subjects that were sent, and to what was sent. That it makes every change that was sent is only tested.
- A resident is sent each order that a manager entered for a subject that they can decide about, as one to check. Once they've saved an order, it cites no document. That their first screen has a notice for just the orders to check is only tested.
- A record of ability emails the resident once if it gives them back a subject whose order a manager entered, and otherwise not.
- Recording an absence emails that contact once if someone else recorded it. It doesn't if it's their own or is refused, as it is for a disabled account. That nothing else sends that mail, such as ending an absence or disabling an account, is only tested.
- Anyone who is recorded as unreachable is sent that, with its end and who recorded it, and can end it unless their account is disabled. That their first screen shows it, with "I'm back", is only tested.
- Someone who opens a question is sent its words, its turns and its outcome as they were saved, apart from any remark that they may not read. What it says under "Who may answer" is only tested.
- A question is shown just to staff, its resident, the deputy who answered it, and each deputy whom it has reached and who is still in the order. It's hidden from a deputy who didn't answer it while it's with the resident, if it closed there, and while the resident is moved out.
- The list of open questions has all that someone may see, and says which are theirs. So whoever may answer a question has it in their list. The rest of what each row says is only tested.
- An open question's earlier answers are the three newest on that resident and subject that the reader may see, or all of them if there are fewer. Each is as it was saved. On a tie, the one posted later comes first, going by the ids that Stet's library gives. A closed question has no such list.
- A spending question's total is exact to the penny. It counts each of that resident's spending questions once, if it was answered yes less than 720 hours ago and the reader may see it. So a deputy's total can be less than was agreed. If the open question has a cost, "With this one" is the total plus that, and otherwise it's left out. Other subjects get no total.
- The words and the outcome of a question that a resident answered for themselves, aloud or on a screen, go only to them and staff.
- A waiting note is listed only for its resident and staff. That every one is listed, and in what order, is only tested.
- Only staff and the resident can open a resident's profile, contacts or history, or read an entry in that history. That a profile or a list of contacts has nothing of another resident's is only tested.
- A deputy's list of orders has only those that name them. Each does tell them whether the resident can decide about that subject, and the other deputies' names, relationships and absences, though not others' remarks on those.
- Wherever a query's reply has an absence, on a receipt too, or a history's entry for one, its remark is blank for everyone but staff and its writer. On a receipt, they do get it. That they get it elsewhere, and that no other part of any reply gives it away, is only tested.
- Someone who may not see a question can look up nothing that depends on its words or its answer, not even a total. If they ask for it, they're told just what they would be if it didn't exist. The same goes if they try to answer it, unless it was once theirs.
- Nobody but staff and the resident can look up anything that depends on an entry in that resident's history, such as why they can't decide, or a rejected note. For another resident who reads their own history, that's only tested.
- The same goes for a waiting note. For the list of notes itself, it's only proved that the note isn't in it.

The last four are in src/privacy.stet, and cover the queries that it lists, which are all that aren't only for staff. They say nothing of how long a reply takes, or of a change that copies a secret elsewhere.

## What's checked as it runs
These are checked as each change is saved, and are tested, but aren't proved.
- No resident or contact is staff. That goes by account, so it can't tell if one person has two.
- Nobody moves in, or back in, while their account is disabled.
- Someone who isn't staff adds at most 30 entries to a resident's history in 24 hours, apart from saying that they're back. That limits the turns and the mail that they can cause too. Nothing limits how many requests a signed-in person sends.

## What's only tested
- That the lists don't give away that a hidden question exists or has closed, and that no change gives away a secret. One test tries every route as a stranger, and others compare all that an outsider is sent with a secret and without it.
- That a disabled deputy is passed over, and that staff, and only they, are told when a question is with someone who can't sign in.
- That a resident with no address has no account and gets no mail, and that the board lists the orders to check with those who can't sign in.
- That the answer form doesn't wait for the earlier answers, that showing them marks nothing as opened, and that a deputy is told that they may be incomplete.
- That the place beside a deputy in a dialog is the one that's saved.
- That words wrap. The screens for those who are signed in, and the dialogs that show a name, are measured in Chromium at four widths from 320 to 1,200 px, with the longest names, titles, notes, remarks and documents.
- The order of the other lists, and the search and the columns in the list of decisions.
- That nobody can join without an invitation.
- Accounts, the mail, and everything on the page. Scenes cover stale screens, races, lost replies, crashes and restarts.

Three tests play random days against plain models. src/model.tests checks which answers are taken, and src/absence_model.tests checks one contact's mail and first screen. src/home_model.tests checks what everyone sees, earlier answers and totals included, the notices, the mail about deputies and absences, and which notes wait and count, with two residents and many questions.
