# Conflict Walls

A staffing tool for a law firm, in which opening one side's confidential notes permanently closes the opposing side's work.

A conflicts officer lists matters, records which oppose each other, and assigns lawyers. Before each assignment they see what it would close to that lawyer, and who would remain. They also have an overview of what needs attention, a picture of each wall, and an audit trail. Lawyers open their own matters' notes, and the app remembers that they did. [NOTES.md](NOTES.md) has the rules.

    ADMIN_EMAIL=you@example.com ADMIN_PASSWORD=a-long-password stet run --watch

Open http://127.0.0.1:8081, sign in, and invite some lawyers from People. Their invitations are printed in the terminal. It needs Node 22.15 or later. To check it, run `stet prove` and `stet test --scripts`.

## What's proved
For every change that the server can make (`State.rules` in src/state.stet):
- Nobody opens a matter that opposes one they've read, or is assigned to one.
- Having read a matter is never erased, and no wall ever comes down.
- Lawyers open only their own matters. Only its author writes, edits or deletes a note, and only while its matter is open to them.
- Only an officer changes matters, conflicts and assignments.
- No entry in the audit trail is changed or removed.

For the calls that the page makes (src/guarantees.stet and src/access.stet):
- A request for a matter's notes is granted exactly when it comes from a lawyer who is assigned, is recorded as having opened them, and has read no opposing matter. The compiler checks that no other code can look inside a saved note.
- A newly recorded conflict shuts someone who has read both sides out of both.
- Assigning someone and withdrawing them unread leaves the firm's tables as they were.
- Opening a matter closes just the matters that `preview.would_close` finds. Putting that list on the screen is only tested.

The proofs trust Stet's store and sign-in.

## What's only tested
- Who would remain available, every figure and list, what goes into the audit trail, and everything about the page. Random histories are compared with a plain model in src/model.tests.
- That a decision from an outdated screen is stopped, and what happens with two screens at once, a lost reply or a crash.
- That each matter shows its own notes, that no other reply gives a note away, and that lawyers can't use the officers' queries.
- Accounts, invitations and archiving.

## What it can't do
- Walls follow an account. A second account under the same name is refused, but an officer could invite someone, even themselves, under another name and address.
- It can't take back what's on a screen. A blocked lawyer's page clears within moments, but one that's offline keeps the notes that it had until it reconnects.
- Whoever runs the server can read its files, which aren't encrypted. Its log of requests also shows an assignment that was withdrawn unread. Restoring an old backup forgets the readings since then.
- Any admin can demote or disable another.

## Reading the code
Start with rows, state, walls and access.stet in src/. Most other files there export what the screens in site/src/ call.

The page uses Stet's look, data tables, dialogs, toasts, menus, tooltips, combobox, avatars and icons. It has no tabs or panes, since a team and its conflicts are best seen together, and the preview needs no resizing. It has no MultiSelect, since each assignment changes the next one's preview, and no shortcuts, since its main actions are permanent and should be deliberate.

## Putting it online
Stet's pages are experimental.

For a hosting service, run `stet release --verify --target x86_64-linux-gnu` and then `stet deploy docker`, which adds a Dockerfile and out/backup. Ship everything in out/, and give it these settings. `stet doc DEPLOY BACKUPS` has the rest.
- HOST=0.0.0.0 serves other machines, and PORT is 8080 by default. HOSTS lists the names that people call it by, separated by commas, such as walls.example.com. The server refuses any other, apart from an address or a local name such as localhost.
- STET_BEHIND_PROXY=https says that a proxy in front of it handles TLS. With no proxy, as on a local network, set it to `none`. Passwords and cookies then travel unencrypted.
- DATA is the folder that it saves in, which has to be on a disk that lasts. After the first start, set DATA_THERE=1, so that it won't start empty if that disk is missing. Back it up with `out/backup --from FOLDER --to NEW_FOLDER`, and never with cp.
- ADMIN_EMAIL and ADMIN_PASSWORD add an admin. Use an address that's yours, since its mail can reset the password. If no admin can sign in, a new address adds another.
- SMTP is the mail relay's HOST:PORT, and SMTP_LOGIN is user:password@HOST if it needs a login. MAIL_FROM is the sender's address, and SITE_URL is where a mail's links lead.
