# Notes

## Open questions about the spec
None.

## Rules that must always hold
Someone *knows* a matter if they've opened its notes, or an officer has recorded their *outside knowledge* of it. Every matter that opposes one that they know is *closed* to them. README.md gives the known gaps in rules 14 and 15.

1. Nobody is given a matter that's closed to them, opens it or sees its notes, even from a screen that was already open or from two at once. So someone who knows both sides of a conflict sees neither side's notes, whichever fact came last.
2. Only a lawyer who is assigned to a matter, and whose opening of it has been recorded, sees or writes its notes. Outside knowledge isn't an opening, and no screen calls it opening or reading.
3. Nothing erases or alters a reading, a record of outside knowledge or an acknowledgment, even if its person leaves the matter, changes role or leaves the firm. A matter that's closed to someone stays closed to them.
4. An assignment that ends unread leaves no mark, whether it's withdrawn, its matter is archived or its lawyer's invitation is canceled.
5. Nobody is assigned until the officer has been shown what that would close, and who would remain, as things stand at that moment. Nor does the app let an officer send a conflict whose consequences it hasn't shown.
6. Only an officer changes matters, conflicts and assignments, or records outside knowledge. Only a lawyer whose account is enabled is given a matter.
7. Only officers see a record's reason, day and officer. Only the person themselves acknowledges it, once for each matter, and no wall waits for that.
8. Nobody is sent the text of a withheld note. A note is *withheld* if it was written or last edited at or after its author first opened a matter that's recorded as opposing the note's matter, or at or after the start of their outside knowledge of one.
9. The audit trail has each first opening, conflict, retraction, record of outside knowledge, acknowledgment, block, invitation, canceled invitation, change of role, disabling and enabling. Nothing is there that didn't happen, and nothing there is ever changed or removed.
10. A matter is never removed, and an archived matter has no team.
11. Nobody's name ever changes, and nobody is given a name that someone else has. Someone who knows a matter stays in the firm's records.
12. A tile on "My matters" never shows another matter's note, or keeps words that have been edited away or deleted. Looking at the tiles changes nothing.
13. A tab that someone comes back to never shows a note that was closed to them, withheld or deleted while they were away, even for a moment.
14. Someone whose unsaved note or reason is about to be lost, as they leave the page or by someone else's change, is warned. A search never brings such a warning, however it ends.
15. Nothing that's typed in any field is left on the device, by the page or by the browser.

## Other rules that a user would notice

### Conflicts
- A conflict is between two matters, and doesn't spread to an opponent's opponents or to a client's other matters.
- It can only be taken back while nobody knows either side, and there are no client waivers.
- A block is for good, and the person's other work goes on. The trail has one for each conflict, from when they first know both of its sides.
- Before recording a conflict or outside knowledge, an officer is warned about withheld notes whenever someone would know both sides, whether or not they wrote anything. For outside knowledge, they also see what would close, who would remain and which assignments would stop.
- Either form waits, and keeps its reason, until it can show those consequences. After that an outdated screen doesn't hold it up, and the officer is told afterward whom it blocked.

### Outside knowledge
- It can be recorded for any person and any matter, including an officer, the invited, the disabled and the archived. It has a day, and a reason of 1 to 300 characters.
- That day starts in the time zone of the officer's device, and can't be in the future there. Every screen shows it as it was entered.
- Another record for the same person and matter has to start earlier. Both stay, and the earliest counts.
- A lawyer's first screen asks them to acknowledge each such matter until they have, and an earlier record doesn't ask again. The overview lists what's awaited from enabled lawyers, in the order first recorded.

### Staffing
- An assignment alone closes nothing. One that closes to its lawyer, or whose lawyer is disabled or made an officer, gives no access and doesn't count toward the team. It stays listed until an officer withdraws it.
- A lawyer is *available* for a matter if it isn't closed to them and their account is enabled, even if they've only been invited. They're offered in order of how few matters it would close to them, and then of how few they're on.
- A preview lists apart the colleagues who are assigned to an opposing matter that they haven't opened, and doesn't count on them. It doesn't say who would remain for an archived matter.
- A lawyer is told what a first opening would close to them, and is stopped once if that has changed since. Opening counts as reading, even if there are no notes yet.
- A withdrawal is stopped once if the lawyer has opened the notes since the officer saw them as unread. Archiving is stopped once if someone on the team has opened them whom its question didn't name as a reader.
- Matters are numbered from 1001. Archiving one keeps its notes and its walls, and restoring it doesn't bring its team back.
- The overview shows how to get started until a matter is listed. It shows the 50 lowest-numbered understaffed matters and counts the rest, and shows all of its other warnings.

### Notes
- A withheld note is kept, and nobody can edit or delete it. The team isn't told whether it was edited.
- Saving a note unchanged isn't an edit, and an edit never makes a note count as older. An edit that an older release saved with no date counts as made after all that its author knows.
- A blocked lawyer who repeats a request from before their block, or from before the server last started, is told only that it's done.
- The tile of an opened matter shows the note that was added last, or "No notes yet". If that note is withheld, the tile says so, and doesn't fall back on an older one. The tile of an unopened matter doesn't even say whether there are notes.
- A tile gives the note's author, its time and whether it was edited. It puts the text on one line, with each run of white space as one space, and after 120 characters it ends with "…".
- After a tab has been hidden, or its session has ended, its saved notes and any edit are invisible until the server has answered afresh, and the page says why. Someone who still has access then has their typing, their cursor and their place as they left them.
- If an edit is lost in such an absence, the warning doesn't quote it, since it has the note's words (rule 13). Any other lost typing is quoted.

### The audit trail
- It has no later visits to a matter, nothing of what the notes say, and no assignment until its notes are opened.
- A resent link, a refusal, a request that changes nothing and an admin who is added by ADMIN_EMAIL add no entry.
- It names each matter by its current title, and the entry for a renaming keeps the old one. An entry about an account names the person, even after their invitation is canceled, and gives any address or roles that it's about.
- A matter's history has the entries about that matter and its conflicts. A download always has the whole trail.

### People
- A person's name is set by their invitation. An admin who is added by ADMIN_EMAIL is called Admin, Admin 2 and so on.
- Two names are the same if they have the same letters, accents and digits, whatever their case, spaces and punctuation. I, i, İ and ı count as one letter. Two accounts that an older release gave the same name both go on working.
- Inviting a pending address again sends a new link, and keeps the first spelling of the name. Under another name it's refused until that invitation has been canceled, which removes its assignments.

### Forms and searches
- Closing a form by its Cancel or Back button, or its dialog by Escape, throws the typing away without asking. A reload forgets a search, since none is in the address.
- A search of the walls, or in a picker, finds whatever has each of its words or parts of words, in any order, ignoring case and accents. It looks at a matter's title, client and number, at a person's name and address, and at a wall's two matters and listed people.
- A picker shows the 50 newest matters that match, or the first 50 people by name, and says how many more do.
