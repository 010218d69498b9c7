# Conflict Walls

A law firm has to keep anyone who knows one side's secrets away from the other side's work. This web app does that as the firm staffs its *matters*, which are its pieces of client work. Once a lawyer opens one matter's confidential notes, every matter that opposes it is closed to them for good.

It makes a firm five promises. Each is proved of the server, within the bounds that [What's proved](#whats-proved) gives.

1. Nobody can open both sides of a recorded conflict, even from two screens at once.
2. Leaving a matter never erases having read it, and a wall never comes down.
3. A newly recorded conflict shuts anyone who already knows both sides out of both sides' notes.
4. Before an assignment, the server tells the officer which matters it would close, and who would remain for them.
5. An assignment that's withdrawn unread leaves no mark in the firm's records.

## Try it
You need Stet, and Node 22.15 or later. Start the server from this folder:

    ADMIN_EMAIL=you@example.com ADMIN_PASSWORD=a-long-password stet run

1. Once it prints "ready", open http://127.0.0.1:8080, and sign in as you@example.com with that password.
2. Go to **People** and press **Invite someone**. Enter Ann and ann@example.com, and press **Invite**. No mail is sent. Her link is printed in the terminal, for step 6.
3. Go to **Matters** and press **New matter**. Enter the title Takeover bid and the client Acme, and press **List matter**. Then list Bid defense for Birch in the same way.
4. You're now on the page of Bid defense. Press **Record a conflict**, choose Takeover bid, give a reason, and press **Record conflict**.
5. Press **Assign a lawyer**, and choose Ann. The preview shows that Takeover bid would close to her. Press **Assign Ann**. Then open Takeover bid from **Matters**, and assign her to that too. You're warned that she'll keep only the side that she opens first.
6. Open the link from the terminal. Choose a password, press **Set password** and then **Sign in with it**, and sign in as ann@example.com.
7. **My matters** has both. Choose Takeover bid, and press **Open the notes** and then **Open for good**. She can now read and write its notes.
8. Go back to **My matters**. Bid defense is now under **Closed to you**, with the reason: You've read “Takeover bid”.

It all stays in the folder data/. To start afresh, stop the server and delete that folder.

## Who does what
Nobody joins without an invitation, and a visitor can only sign in.

A **lawyer** opens the notes of the matters that they're assigned to. They add notes, and edit or delete their own. They see the matters that they're assigned to or know, and only the number, title and client of those that oppose them.

A **conflicts officer** lists, edits and archives matters, records conflicts, and assigns and withdraws lawyers. They invite and disable lawyers, with nobody else's approval. They have an overview of what needs attention, a picture of each wall, and an audit trail. They work on both sides of every conflict, so they can't be assigned or read notes. An **admin** is an officer who also gives out roles.

An officer can also record *outside knowledge*, such as what a new hire learned at their old firm. That walls the person off as reading would, and they're asked to acknowledge it. Someone *knows* a matter if they've opened its notes, or their outside knowledge of it is recorded. If they turn out to know both sides of a conflict, they're *blocked* from both, and any note that they wrote or edited on one side once they knew the other is *withheld* from its team.

[NOTES.md](NOTES.md) has the rules in full.

## What's proved
`stet prove` checks the proofs. They're about what the server saves and sends, and not about what a screen shows. They trust Stet's store, its sign-in and SHA-256, and they say nothing of timing or of a call that panics.

These hold for every change that the server can make, including any that's added later. The server also checks them as it saves each change. They're in src/state.stet, src/table_rules.stet and src/audit.stet.
- Someone who knows a matter can't be given an opposing one, or open one for the first time.
- No reading, record of outside knowledge or acknowledgment is ever erased or altered, and no wall comes down.
- Only an officer changes matters, conflicts and assignments, or records outside knowledge. Only a lawyer whom the firm's records show as enabled is assigned.
- Lawyers open only their own matters, and people acknowledge only their own outside knowledge. Only a note's author changes it, and only while its matter is open to them.
- A matter is never removed, and an archived one has no team. Anyone who knows a matter stays in the firm's records, under the same name.
- The audit trail is only added to, and each entry says truly who did what, and when. It has every first opening, conflict, retraction, record of outside knowledge, acknowledgment, block, invitation and canceled invitation. It also has each time that a reader leaves or returns to a matter, and that a matter is listed, renamed, archived or restored. Some details of the entries about accounts are only proved for today's calls, below.

These hold for the calls that there are today. They're in src/guarantees.stet, and in the file that each names.
- **Who gets notes.** A request for a matter's notes is granted exactly when it comes from a lawyer who is assigned to it, has opened it and knows no opposing matter. They get all of its notes and no others. The tiles on their first screen get the last note of just those matters (src/notes.stet and src/latest.stet).
- **Withheld notes.** The team gets only the author and date of a withheld note, and gets any other note as it was saved. What someone writes once they're recorded as knowing the other side is withheld even if the clock is wrong. The compiler checks that only one function can look inside a saved note (src/sealed_notes.stet).
- **Nobody else learns what a note says.** Someone who may not see a matter's notes gets the same refusal whatever notes there are. Apart from the notes and the tiles, no query's answer depends on what's in a note. For the list of people that's only tested (src/secrecy.stet).
- **The preview.** It lists just the matters that would newly close, and names just the colleagues who would remain for each. If the lawyer is assigned and opens the notes with nothing else in between, it comes true. An assignment is accepted exactly when the lawyer can be assigned and it comes with a fingerprint of the current preview. No server can know that the officer looked (src/staffing.stet).
- **Outside knowledge.** A valid record is saved as it was sent, and gives nobody access to notes. If nothing else happens in between, it closes and blocks just what the officer was told that it would (src/outside.stet).
- **No mark.** An unread assignment saves only its own row, and that goes when it's withdrawn, its matter is archived or its lawyer's invitation is canceled. While it waits, any other change from an up-to-date screen saves and logs what it would have without it. This leaves out the accounts, and the order of one change's entries in the trail (src/no_mark.stet).
- **No unseen mark.** Withdrawing a lawyer or archiving their matter is refused if they've opened its notes since the server told the officer that they hadn't.
- **Accounts.** After an invitation, a change of role, disabling or enabling, the firm's records agree with the account about whether that person can be assigned. The trail gains exactly what changed (src/people.stet).

The compiler also checks that no other code makes an assignment or uses Stet's usual calls for changing an account (src/main.stet). It wouldn't catch code that forged an assignment or a fingerprint by decoding bytes.

## What's only tested
`stet test --scripts` runs the tests, which need Chromium and Python 3.9 or later. Two tests, of touch and of a phone's layout, only run if you give their file, as in `stet test src/tiles.tests --browser`.

- Everything about the page is only tested. That includes its words and figures, its searches, how soon it catches up, its warnings about unsaved typing, and what it leaves on the device. It also includes hiding a tab's notes after an absence, showing a conflict's consequences before it's sent, and sending back just what the officer was shown.
- The order of each list is only tested, and so are the trail's wording, looking up an author's name, and cutting a tile's note to one line.
- Tests show that a note is saved as it was typed and with the right time, so that an early one stays readable and the last one is the newest. They also show that a day of outside knowledge starts at the officer's midnight.
- Tests show that a valid request to open, write, withdraw, acknowledge, record a conflict or archive is accepted. src/model.tests compares random histories with a plain model of the rules. Other tests try two screens at once, outdated screens, lost replies, crashes and older releases' data.
- Tests show that lawyers can't use the officers' queries, and are never sent a record's reason, day or officer. They also show that no note leaks through the list of people, the trail's download or the reply to a change, and that no later reply gives away an unread assignment.
- Signing in, invitations and who may change whose account are only tested. So is that an account ends up as the officer asked, so that Disable really disables it.

A few rules aren't proved, but are checked on every change. Only an officer changes the firm's record of someone else, nobody is given a name that someone else has, and a person's record only goes when their account does. Which names count as the same is only tested. Rows that an older release saved are checked against each other when this one starts, but their audit trail isn't.

## What it can't do
**Walls**
- Walls follow an account. A second account under the same name is refused, but an officer could invite someone, even themselves, under another address and another spelling. The trail shows who invited which address.
- An officer who is made a lawyer has no walls from the reasons that they saw.
- Teammates may have read a note before it was withheld. They aren't blocked for that.
- Outside knowledge that's recorded by mistake stays, along with its walls and any notes that it withholds. The server takes the officer's device at its word about their time zone.
- The Walls screen and a matter's page take seconds once a matter has hundreds of opponents. With 1,500 opponents and 40 readers, neither loaded at all.

**Accounts**
- A pending address can't be corrected once its person has outside knowledge, since their invitation can't then be canceled.
- Nobody is told that an invitation bounced, and an invitation still works after its sender has been disabled.
- Any admin can demote or disable another. An outdated screen doesn't stop a change to an account.

**Screens**
- A click beside a dialog discards its typing with no warning. So do three presses of Escape on "Your session has ended", and signing out in another tab.
- A lawyer who is blocked while they're editing a note is quoted their edit, in the warning that it's been lost.
- The app can't take back what's on a screen. A blocked lawyer's page clears within moments, but one that's offline and stays in view keeps its notes until it reconnects. A hidden or signed-out tab makes its notes invisible, but keeps them in memory, and the browser may still show a picture of it as it last was.

**Shared computers.** The app can only ask a browser not to keep what's typed, and that's only tested in Chromium. These can still stay on the device:
- The browser's history and saved session have the titles and addresses of visited pages. Those include matters' titles and numbers, people's names, and the link of an invitation or a password reset.
- The browser may keep the address that someone signed in with, and any password that they let it save.
- A downloaded audit trail has the reasons, and anything can be printed or copied.
- An extension, a spelling checker, a phone's keyboard or the system itself may keep its own copy.
- An older release let the browser keep more, so clear its autofill entries, history and saved tabs once.

**The server.** Whoever runs it can read its files, which aren't encrypted. Its log of requests shows that an officer assigned and withdrew someone, even if they read nothing. Restoring an old backup forgets the readings and outside knowledge since then, so those lawyers could open the other side.

## Reading the code
The server is in src/, the page is in site/src/, and share/ has what both use. Start with rows.stet, state.stet, walls.stet, access.stet and sealed_notes.stet. Most other files in src/ export what the screens call, while guarantees.stet, secrecy.stet and no_mark.stet hold only proofs. [AGENTS.md](AGENTS.md) says what to remember when you change something.

The page uses Stet's look, data tables, dialogs, toasts, menus, tooltips, combobox, avatars and icons. The pickers of matters and people have the combobox's list and keys under a search field of their own, since Stet takes what's typed in a `Combobox` for unsaved text. A table is put together from `DataTable`'s parts, since that can't tell the browser to forget its search. The page has no tabs or panes, since a team and its conflicts are best seen together, and the preview needs no resizing. It has no MultiSelect, since each assignment changes the next one's preview, and no shortcuts, since its main actions are permanent and should be deliberate.

## Putting it online
Stet's pages are experimental.

For a hosting service, run `stet release --verify --target x86_64-linux-gnu` and then `stet deploy docker`, which adds a Dockerfile and out/backup. Ship everything in out/, and give it these settings. `stet doc DEPLOY BACKUPS` has the rest.
- HOST=0.0.0.0 serves other machines, and PORT is 8080 by default. HOSTS lists the names that people call it by, separated by commas, such as walls.example.com. The server refuses any other, apart from an address or a local name such as localhost.
- STET_BEHIND_PROXY=https says that a proxy in front of it handles TLS. With no proxy, as on a local network, set it to `none`. Passwords and cookies then travel unencrypted.
- DATA is the folder that it saves in, which has to be on a disk that lasts. After the first start, set DATA_THERE=1, so that it won't start empty if that disk is missing. Back it up with `out/backup --from FOLDER --to NEW_FOLDER`, and never with cp.
- ADMIN_EMAIL and ADMIN_PASSWORD add an admin. Use an address that's yours, since its mail can reset the password. If no admin can sign in, a new address adds another.
- SMTP is the mail relay's HOST:PORT, and SMTP_LOGIN is user:password@HOST if it needs a login. MAIL_FROM is the sender's address, and SITE_URL is where a mail's links lead.
