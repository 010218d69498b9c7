# Conflict Walls

A staffing tool for a law firm, in which opening one side's confidential notes permanently closes the opposing side's work.

A conflicts officer lists matters, records which oppose each other, and assigns lawyers. Before each assignment they see what it would close to that lawyer, and who would remain. They record *outside knowledge*, such as what a new hire learned at their old firm, which walls that person off as reading would. They also have an overview of what needs attention, a picture of each wall, and an audit trail. Lawyers open their own matters' notes, and the app remembers that they did. Their first screen shows the latest note of each matter that they've opened, and asks them to acknowledge their outside knowledge. [NOTES.md](NOTES.md) has the rules.

    ADMIN_EMAIL=you@example.com ADMIN_PASSWORD=a-long-password stet run --watch

Open http://127.0.0.1:8081, sign in, and invite some lawyers from People. Their invitations are printed in the terminal. It needs Node 22.15 or later. To check it, run `stet prove` and `stet test --scripts`, which needs Chromium.

## What's proved
Someone *knows* a matter if they've opened its notes, or their outside knowledge of it is recorded. A person's *profile* is the firm's record of their name and of whether they're a practicing lawyer. Their *account* is what they sign in to, and has their role.

The proofs are about what the server saves and sends. What a screen shows, and how soon it catches up, is only tested. They trust Stet's store and sign-in, and SHA-256, and say nothing of timing or of a call that panics.

**For every change that the server can make,** including any that's added later (src/state.stet and src/audit.stet). Each of these is also checked as a change is saved.
- Once someone knows a matter, they can't open an opposing one for the first time, or be given one. An assignment that they already had stays listed.
- Having read a matter is never erased, and no wall ever comes down.
- Whoever knows a matter keeps their profile, and the name on a profile never changes.
- Only an officer records outside knowledge, in their own name, and it can't start in the future. A record is never erased or altered, and another for that person and matter has to start earlier. Only the person themselves acknowledges it, once and for good.
- Lawyers open only their own matters. Only its author writes, edits or deletes a note, and only while they're assigned to its matter, have opened it and know no opposing one.
- Only an officer changes matters, conflicts and assignments. Each assignment says who made it, and when.
- Only a practicing lawyer is assigned. That goes by their profile, which has to agree with their account whenever it's saved.
- A matter is never removed, and an archived one has no team. No assignment, reading, outside knowledge or conflict is left without the person or the matters that it's about.
- The audit trail is only added to. Each entry says what happened, when and by whom. Of a change of role, disabling or enabling, this only proves that the account ends up as the entry says, and it leaves out a canceled invitation's address. Accounts, below, has the rest.
- The trail has each first opening, conflict, retraction, record of outside knowledge, acknowledgment and block. It has each time that a reader leaves a matter or returns, that a matter is listed, renamed, archived or restored, and that someone new is invited or an invitation is canceled.

**For the calls that there are today** (the files named, and src/guarantees.stet):
- **Who gets notes** (src/notes.stet). A request is granted exactly when it comes from a lawyer who is assigned to the matter, has opened it and knows no opposing one. They get all of that matter's notes, and no others. A newly recorded conflict shuts someone who knows both sides out of both.
- **Withheld notes** (src/notes.stet). The team gets only a note's author and date exactly when rule 17 of NOTES.md withholds it, and gets any other note as it was saved. Whatever someone adds or edits once they're recorded as knowing another matter is withheld if the two are then recorded as opposed, whatever the clock says. That an earlier note is saved with the right time, and so stays readable, is only tested.
- **The latest note** (src/latest.stet). For their tiles, a lawyer is told about exactly the matters whose notes they may see. For each, they get its last note as that's saved now, or only the author and date if it's withheld, or else word that it has none. That the last note in the store's order is the newest, and cutting it to one line of 120 characters, are only tested. So is looking up an author's name, here and in the notes.
- **Nobody else learns what's in the notes** (src/secrecy.stet). Someone who may not see a matter's notes gets the same refusal to show, add, edit or delete one, whatever notes there are. No query's answer depends on the notes, apart from the notes themselves and the tiles. For the list of people, the CSV and the replies to other changes, that's only tested. The compiler checks that only one function, `sealed_notes.fetch`, can look inside a saved note.
- **Outside knowledge** (src/outside.stet). An officer's record is saved, as it was sent, exactly when its person and matter exist, and its start isn't in the future, is earlier than any that they have for that matter, and is within 16 hours of that day's start in UTC. That person is then refused an opposing matter and its notes. Their notes in one are withheld if they were written or last edited at or after the start. A record gives nobody access to notes. If nothing else happens in between, it closes and blocks just what its forecast told the officer, and its reply names just those blocks. The forecast names who would remain, as a preview does. That the start is midnight in the officer's time zone, and that no lawyer is sent a record's reason, day or officer, are only tested.
- **The preview** (src/staffing.stet). It lists just the matters that would newly close. For each, it names every colleague who would remain, once, as on its team, free to join or at risk, and names nobody else. If the lawyer is assigned and opens the notes with nothing else in between, that's how things then stand.
- **Assigning** (src/staffing.stet and src/main.stet). It's accepted exactly when the lawyer can be assigned, and it comes with a fingerprint of the whole preview as that is now. No server can know that the officer looked. The compiler checks that no other code makes an assignment, and that the fingerprint has to come from the caller. It wouldn't catch later code that forged either one by decoding bytes.
- **No mark** (src/no_mark.stet). Making an unread assignment saves nothing but the assignment. Withdrawing it, archiving its matter or canceling its lawyer's invitation removes it. While it waits, any other change from an up-to-date screen is accepted or refused, and saves and logs the same things, as if it had never been made. That leaves out the accounts, and the order of one change's entries in the trail. It does show on screens while it waits, so it can put a preview out of date.
- **No unseen mark** (src/guarantees.stet). Withdrawing a lawyer or archiving their matter is refused if they've opened its notes, and hadn't when the server sent what the officer is deciding on. That the page sends back what it showed, and that a second try is accepted, are only tested.
- **Accounts** (src/people.stet and src/main.stet). Inviting, disabling, enabling or giving a role leaves that person's profile in agreement with their account. Giving a role, disabling, enabling or inviting again logs exactly how the account changed, and so nothing if it didn't. Canceling an invitation logs just that, with the name and address. The compiler checks that no other code makes those changes, or uses Stet's usual calls for signing up. That the account ends up as the officer asked, so that Disable really disables it, is only tested.

src/secrecy.stet and src/no_mark.stet list the queries and changes by hand, so a new one has to be added there.

## What's checked at run time
- Only an officer sets someone else's profile.
- A profile is only removed along with its account, so it can't come back under another name.
- Nobody is given a name that someone else has. Which names count as the same is only tested.
- That rows which an older release saved agree with each other, as above. `State.invariants` tests them when this one starts. Their audit trail isn't tested.

## What's only tested
- Every other figure and list, the order of any list, the wording of the audit trail, and everything about the page, including its count of who would remain.
- That an open screen's tiles keep up with the notes, that Back doesn't bring back words that have gone, and that looking adds nothing to the trail (src/tiles.tests). That a long note wraps on a phone is only tested by `stet test --browser`. test/busy_lawyer.py, which needs Python 3.9 or later, times the server's part of a first screen with 50 matters of 200 notes.
- That a tab which someone comes back to shows no note until the server has answered afresh, and keeps their typing and their place (src/returning.tests, which lists the places that show a note by hand, and needs Chromium).
- That no search brings a warning about unsaved text, and that an unsaved note or reason does (src/searching.tests and src/typing.tests). Both files list their fields by hand.
- What a search finds (src/searching.tests).
- That a conflict can't be sent before its consequences are shown, whatever the network does (src/consequences.tests). The server can't tell.
- That the browser is told to forget each field (src/typing.tests), and that Chromium's profile then has none of what was typed (test/shared_computer.py, which is skipped without Chromium).
- That no lawyer is sent a record's reason, day or officer, and that no screen or refusal calls outside knowledge reading (src/outside_wording.tests, which lists the screens and phrases by hand).
- That a valid request to open, write, withdraw, acknowledge, record a conflict or archive is accepted, and that a note is saved as it was typed. Random histories of assignments, conflicts, outside knowledge, notes, archiving, accounts and restarts are compared with a plain model in src/model.tests.
- That opening, withdrawing, archiving or retracting from an outdated screen is stopped, and what happens with two screens at once, a lost reply or a crash.
- That a blocked lawyer isn't sent an edit's reply again, and that data from the release before withheld notes opens, as does data with two names that now count as the same (src/old_data.tests).
- That lawyers can't use the officers' queries, and that no reply afterward gives an unread assignment away.
- Signing in, invitations, and who may change whose account. That includes refusing a pending address under another name, and that Stet's own calls change no more of an account than they say.

## What it can't do
- Walls follow an account. A second account under the same name is refused, but an officer could invite someone, even themselves, under another address and another spelling, and so read both sides. The trail shows who invited which address.
- Teammates may already have read a withheld note, before its conflict or its author's outside knowledge was recorded. They aren't blocked for that.
- Outside knowledge that's recorded by mistake stays, along with its walls and any notes that it withholds. The server takes the officer's device at its word about their time zone.
- It can't take back what's on a screen. A blocked lawyer's page clears within moments, but one that's offline and stays in view keeps the notes that it had, on its tiles too, until it reconnects. When a tab is hidden, or its session ends, the notes are made invisible but stay in its memory. The browser may still show a picture of the tab as it last was, as in its tab switcher or while it switches back.
- It can only ask a browser not to keep what's typed, and that's only tested in Chromium. These can still stay on a shared computer:
  - The titles and addresses of visited pages, in its history and its saved session. They have matters' titles and numbers, people's names, and the link of an invitation or a password reset.
  - The email address that someone signed in with, since that field has to work with password managers, and any password that they let one save.
  - A downloaded audit trail, which has the reasons, and whatever someone prints or copies.
  - What's kept by an extension, a spelling checker, a phone's keyboard or the system itself, as in its swap file, a crash dump or a picture of a tab.
  - What the browser kept from an older release. Clear its autofill entries, history and saved tabs once.
- Whoever runs the server can read its files, which aren't encrypted. Its log of requests also shows that an officer assigned and withdrew someone, even if they read nothing. Restoring an old backup forgets the readings and outside knowledge since then, so those lawyers could open the other side.
- Any admin can demote or disable another. An outdated screen doesn't stop a change to an account.

## Reading the code
Start with rows, state, walls and access.stet in src/. Most other files there export what the screens in site/src/ call. guarantees, secrecy and no_mark.stet hold only proofs.

The page uses Stet's look, data tables, dialogs, toasts, menus, tooltips, combobox, avatars and icons. The pickers of matters and people have the combobox's list and keys under a search field of their own, since Stet takes what's typed in a `Combobox` for unsaved text. A table is put together from `DataTable`'s parts, since that can't tell the browser to forget its search. The page has no tabs or panes, since a team and its conflicts are best seen together, and the preview needs no resizing. It has no MultiSelect, since each assignment changes the next one's preview, and no shortcuts, since its main actions are permanent and should be deliberate.

## Putting it online
Stet's pages are experimental.

For a hosting service, run `stet release --verify --target x86_64-linux-gnu` and then `stet deploy docker`, which adds a Dockerfile and out/backup. Ship everything in out/, and give it these settings. `stet doc DEPLOY BACKUPS` has the rest.
- HOST=0.0.0.0 serves other machines, and PORT is 8080 by default. HOSTS lists the names that people call it by, separated by commas, such as walls.example.com. The server refuses any other, apart from an address or a local name such as localhost.
- STET_BEHIND_PROXY=https says that a proxy in front of it handles TLS. With no proxy, as on a local network, set it to `none`. Passwords and cookies then travel unencrypted.
- DATA is the folder that it saves in, which has to be on a disk that lasts. After the first start, set DATA_THERE=1, so that it won't start empty if that disk is missing. Back it up with `out/backup --from FOLDER --to NEW_FOLDER`, and never with cp.
- ADMIN_EMAIL and ADMIN_PASSWORD add an admin. Use an address that's yours, since its mail can reset the password. If no admin can sign in, a new address adds another.
- SMTP is the mail relay's HOST:PORT, and SMTP_LOGIN is user:password@HOST if it needs a login. MAIL_FROM is the sender's address, and SITE_URL is where a mail's links lead.
