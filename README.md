# Speaking for a Resident

This is a web app for a care home. It works out who may answer for a resident when a decision is needed about spending, outings or visitors.

A resident answers for themselves whenever they can. For the times when they can't, they name *deputies* for each subject, in the *order* in which they're to be asked. Staff record who can't decide and which deputies can't be reached. When staff post a question, it goes to the one person who may answer it, and moves by itself when that changes. Each answer is kept with a *receipt*, which says why that person had authority.

A resident doesn't need to use a screen. One member of staff can write a *note* of what they say, and it counts once another confirms having heard it. SPEC.md is the owner's brief, and NOTES.md has the rules in full.

## Try it
In this example, Edith can't decide about spending and her first deputy is away, so her second deputy answers. You need Stet, and Node 22.15 or later. Start the server in this folder, and wait until it prints `ready 8080`:

    ADMIN_NAME="Ann Reed" ADMIN_EMAIL=ann@example.com ADMIN_PASSWORD=a-long-password stet run

Those settings add the first manager, and without them nobody could sign in. The server prints each mail instead of sending it. It saves everything in the folder data/, so to start the example again, stop the server and delete that.

1. Open http://127.0.0.1:8080, and sign in as `ann@example.com` with the password `a-long-password`.
2. Choose **Residents** and then **Add a resident**. Enter the name `Edith` and the room `12`, leave the email blank, and press **Add with no account**. Edith's screen opens.
3. Press **Add a contact**. Enter the name `Tom`, the relationship `Son` and the email `tom@example.com`, and press **Add contact**. Do the same for `Sarah`, `Daughter` and `sarah@example.com`.
4. Press **Record ability to decide**. Switch Spending off, enter the reason `Assessed today`, and press **Record**.
5. On the Spending card, press **Choose deputies**, then **Add Tom**, and then **Add Sarah**. Ann is choosing for Edith, so she has to name a document. Enter `Power of attorney`, and press **Save order**.
6. Beside Tom, under "Trusted contacts", press **Mark unreachable** and then **Record**.
7. Press **Ask a question**, and choose **Spending**. The screen says "This will go to Sarah". Enter the question `May we buy Edith a winter coat?`, and press **Post question**.
8. Search what the server has printed for `to "sarah@example.com"`. The first match is her invitation, and its link is on the next line, between the quotes. Open that in a private window, so that Ann stays signed in. Enter the password `another-long-password`, press **Set password** and then **Sign in with it**, and sign in as `sarah@example.com`.
9. The question is on Sarah's first screen. Open it, choose **Yes**, and press **Send answer**.

The receipt appears with her answer, and Ann can open it from **Decisions**. It begins:

> Edith was recorded as unable to decide about spending. Sarah was the second deputy, and Tom, who was ahead, was unreachable.

## Finding your way
The server is in src/, the page is in site/src/, and share/ has the code that both use.
- share/authority.stet works out who may answer. Start there.
- src/state.stet has the tables, and lists the rules that every change has to pass. src/rules.stet, src/history_rules.stet and src/note_rules.stet say what each of those tests. src/handover.stet moves questions, and src/lapses.stet removes notes that have lapsed.
- src/access.stet says who may see and do what. It lists its parts, which are in src/access/.
- Most other files in src/ export the queries and mutations that the screens call. src/member_mail.stet sends the mail about questions, orders, notes and absences.
- The .tests files are the tests. Their scenes get their people from src/cast.tests, and read screens and mail with src/reading.tests.
- package.stet limits what the server and the page can access.

`stet test` runs the tests, and `stet prove` proves the claims. `stet run --watch` takes each edit as you make it, and serves the page on port 8081. After changing a saved type, run `stet accept`.

The page uses Stet's data table, sortable list, dialogs, menus, toasts, avatars and relative times. It leaves out the combobox, since a home has few enough residents and staff for a plain select and a resident has few enough contacts for buttons, and tabs, since a resident's screen is meant to be read as a whole. The earlier answers are a plain list and not a data table, since there are at most three, in a fixed order.

## What's proved, and what's only tested
SPEC.md's three rules are proved of every change that the server saves, apart from one step of the third.
1. While a resident is recorded as able to decide, only their own answer is saved. It may come from their account, or be spoken and witnessed.
2. A question reaches a fallback deputy, and that deputy's answer is saved, only when everyone ahead is recorded as unreachable.
3. A person's turn with a question ends just when their authority does, and an answer that was meant for an earlier turn is refused. That the page sends the turn in which they opened the question is only tested.

These are proved too:
- Each answer is saved with a receipt which shows that the person who gave it was the one who could.
- A question's words, its answer and the entries in a history are never changed or removed.
- What a resident says aloud counts only once its witness confirms it, from a different staff account than its writer's.
- The words and the outcome of a question that a resident answered for themselves are sent only to them and staff.

The proofs cover what the server saves and sends, and take the word of Stet's libraries for the store and for who is signed in. Three rules are tested, and checked as each change is saved, but aren't proved: no resident or contact is staff, nobody moves in with a disabled account, and only staff can add to a history without a daily limit.

Everything on the page is only tested, including the wording of a receipt. So are the accounts, the sending of mail, most of the names that records show, and that the lists don't give away that a hidden question exists. [PROOFS.md](PROOFS.md) has the exact account, with the rest of what's proved and each of its gaps.

## Its limits
- The app can't know whether what staff record is true. It keeps who recorded it, and when.
- Whoever reads a resident's mailbox can sign in as them, so it shouldn't be one that staff share. Leave the address blank instead. Such a resident can't be given an account later.
- What a resident says aloud rests on the word of two staff accounts. The app can't tell if both are one person's, and a manager can invite a second address of their own as staff, even under a colleague's name.
- A manager alone can add a contact, record a resident as unable, and make that contact their deputy. A resident with no account is told of none of it.
- A deputy's earlier answers and total leave out what that deputy may not see, such as anything that the resident answered for themselves, or that a deputy ahead of them agreed to. So far more may have been agreed than a deputy is told. Staff and the resident see it all.
- A witness isn't mailed. They find the note at the top of their board. If they don't within a day, it lapses with nobody told, and leaves nothing in the history.
- A deputy who doesn't reply keeps the question until it's recorded that they can't be reached. They aren't reminded, and the board counts it as overdue but doesn't put it under "Needs your attention".
- "Opened" may mean only that the question's screen had been left on when it came to that person.
- An absence can't be lengthened or corrected on the page without first saying that the deputy is back. That goes in the history, and may pass questions to them and back.
- Disabling a contact records them as unreachable with no mail, and enabling them sends none. So tell them to sign in and say that they're back.
- A disabled deputy of a resident who moved out while able stays under "Unreachable deputies". They can't be marked as back until they're enabled, or removed until that resident changes the order.
- For the same reason, such a resident's deputy can't move in under their own address. Nor can a former resident ever be a contact under theirs. Each needs another address.
- A resident who returns has their old record of ability, and nothing asks staff to assess them again. A review that changes nothing can't be recorded.
- People with the same name look the same on the board, on questions and receipts, and to a witness.
- One member of staff may add a resident or a contact unchecked, even at a second address of their own. Any manager may demote or disable another.
- A wrong name or address can't be edited.

### After a mistyped address
Whoever gets the invitation can sign in as that person, so do the first step at once.
1. Under People, choose "Disable account" for the wrong address. That signs them out and stops the invitation's link from working.
2. Look under Decisions, and in the resident's history, for anything done in that name. An answer can't be removed, so post its question again once the rest is done.
3. For a contact, add them again with the right address. Have the resident, or the manager where the resident can't decide, put the new contact in place of the old in each order. The old one is marked unreachable, and can then be removed.
4. For a resident, withdraw their open questions, move them out, and add them again with the right address. The new record is empty, and presumes that they can decide. So record their ability before posting any question, add their contacts, and have their deputies chosen again.

Those steps also put a wrong name right, but they need another address or none, since the old account keeps its own.

## Putting it online
Stet's pages are experimental, and `stet doc KNOWN.pages` lists their known bugs.

For a hosting service, run `stet release --verify --target x86_64-linux-gnu` and then `stet deploy docker`, which adds a Dockerfile and out/backup. Ship everything in out/, and give it these settings. `stet doc DEPLOY BACKUPS` has the rest.
- HOST=0.0.0.0 serves other machines, and PORT is 8080 by default. HOSTS lists the names that people call it by, separated by commas, such as board.example.com or a router's nas.lan or nas.fritz.box. The server refuses any other, apart from an address or a local name such as localhost.
- STET_BEHIND_PROXY=https says that a proxy in front of it handles TLS. With no proxy, as on a local network, set it to `none`. Passwords and cookies then travel unencrypted.
- DATA is the folder that it saves in, which has to be on a disk that lasts. After the first start, set DATA_THERE=1, so that it won't start empty if that disk is missing. Back it up with `out/backup --from FOLDER --to NEW_FOLDER`, and never with cp.
- ADMIN_EMAIL and ADMIN_PASSWORD add a manager, and ADMIN_NAME is what records call them. That can't be changed later, and is "The manager" if it's blank or over 100 characters. Use an address that's yours, since its mail can reset the password. If no manager can sign in, a new address adds another.
- SMTP is the mail relay's HOST:PORT, and SMTP_LOGIN is user:password@HOST if it needs a login. MAIL_FROM is the sender's address, and SITE_URL is where a mail's links lead. Nobody can be invited until mail works. To print it instead, as a trial, set SMTP=log.

Once a note has been written, a release from before notes won't start on the data, so going back to one takes a backup. A release from before the remarks on absences were private does start on it, and shows them to residents and deputies.
