# Speaking for a Resident

A care home's decision board. Residents name deputies, in a fallback order, for spending, outings and visitors. Staff record who can't decide and who can't be reached. When staff post a question, it goes to the one person who may answer it, and moves by itself when that changes. Each answer is kept with a receipt that says why that person had authority. NOTES.md has the rules, and the questions that the brief left open.

## Starting it
    ADMIN_NAME="Ann Reed" ADMIN_EMAIL=ann@example.com ADMIN_PASSWORD=a-long-password stet run --watch

Open http://127.0.0.1:8081 and sign in as that manager. Add a resident, and then their contacts. Each is invited by email, and `stet run` prints those mails, so open their links in another browser profile. The server starts without those settings too, but then nobody can sign in. `stet test` runs the tests. Both commands need Node 22.15 or later.

## What's proved
These are proved of every mutation and job, and are checked again as each change is saved.
- While a resident is recorded as able to decide, only their own answer is saved. Otherwise only the answer of the first reachable deputy in their order is.
- After every change, each open question is with the person who may answer it, or with nobody if nobody may. It changes hands only by beginning a new turn, and an answer is saved only for the current turn. That the page sends the turn in which the person opened the question is only tested.
- A receipt leads to the person who answered. It has the resident's record of ability, and for a deputy, who set the order and the absence of everyone ahead, as they stood then. The names on it, and how it's put into words, are only tested.
- A question's words, its answer or withdrawal, and the entries in a history are never changed or removed. That entries are added to a history is only tested.
- Only the resident changes an order while they can decide, and otherwise only a manager, with grounds.
- Only staff add residents and contacts, record ability, and post or withdraw questions. Only staff or the deputy record an absence, or end one early.

It's also proved that the check on an answer always passes for the person who may give it, in the current turn, and that an entry in a history is opened only for staff, or for the resident that it's filed under.

## What's only tested
- Who sees what, otherwise. Questions' words and answers are private rows that a query can read only through one function, but whom that lets in is tested. One test tries every route as a stranger. Others check that a deputy can't tell that a question exists before it gets to them, or why a resident can't decide.
- That staff and residents can't be made contacts, and that a disabled deputy is passed over.
- The mail, and everything on the page. Scenes cover stale screens, races, lost replies, crashes and restarts, and src/model.tests plays random mornings against a plain model of the brief.

The app can't know whether what staff record is true. It keeps who recorded it, and when. Managers can demote or disable each other.

## Finding your way
- share/authority.stet works out who may answer. Start there.
- src/state.stet has the tables and lists the rules, src/rules.stet says what each tests, and src/handover.stet moves questions. src/access.stet says who may see and do what.
- The other files in src/ export what the screens in site/src/ call. The .tests files are the tests, and src/cast.tests has the people that they share.
- package.stet limits what the server and the page can access. After changing a saved type, run `stet accept`.

The page uses Stet's data table, sortable list, dialogs, menus, toasts, avatars and relative times. It leaves out the combobox, since a home has few enough residents for a plain select and a resident has few enough contacts for buttons, and tabs, since a resident's screen is meant to be read as a whole.

## Putting it online
Stet's pages are experimental, and `stet doc KNOWN.pages` lists their known bugs.

For a hosting service, run `stet release --verify --target x86_64-linux-gnu` and then `stet deploy docker`, which adds a Dockerfile and out/backup. Ship everything in out/, and give it these settings. `stet doc DEPLOY BACKUPS` has the rest.
- HOST=0.0.0.0 serves other machines, and PORT is 8080 by default. HOSTS lists the names that people call it by, separated by commas, such as board.example.com or a router's nas.lan or nas.fritz.box. The server refuses any other, apart from an address or a local name such as localhost.
- STET_BEHIND_PROXY=https says that a proxy in front of it handles TLS. With no proxy, as on a local network, set it to `none`. Passwords and cookies then travel unencrypted.
- DATA is the folder that it saves in, which has to be on a disk that lasts. After the first start, set DATA_THERE=1, so that it won't start empty if that disk is missing. Back it up with `out/backup --from FOLDER --to NEW_FOLDER`, and never with cp.
- ADMIN_EMAIL and ADMIN_PASSWORD add a manager, and ADMIN_NAME is what records call them. Use an address that's yours, since its mail can reset the password. If no manager can sign in, a new address adds another.
- SMTP is the mail relay's HOST:PORT, and SMTP_LOGIN is user:password@HOST if it needs a login. MAIL_FROM is the sender's address, and SITE_URL is where a mail's links lead. Nobody can be added until mail works. To print it instead, as a trial, set SMTP=log.
