# Notes

## Open questions about the spec
None.

## Who may do what
- **A visitor** can only sign in. Nobody joins without an invitation.
- **A lawyer** sees the matters that they're assigned to or know, and the number, title and client of those that oppose them. They open the notes of their own matters, add notes, and edit or delete the ones that they wrote. They acknowledge their own outside knowledge.
- **A conflicts officer** lists, edits and archives matters, records conflicts and outside knowledge, assigns and withdraws lawyers, and sees who knows what. They invite and disable lawyers, with nobody else's approval. They work on both sides of every conflict, so they can't be assigned or read notes.
- **An admin** is a conflicts officer who also gives out roles.

## Rules that must always hold
Someone *knows* a matter if they've opened its notes, or an officer has recorded their *outside knowledge* of it. Every matter that opposes one that they know is *closed* to them.

1. Nobody opens both sides of a recorded conflict, even from two screens at once.
2. Nobody sees or writes a matter's notes until the app has recorded that they opened them.
3. Only a lawyer who is assigned to a matter sees or writes its notes.
4. Having read a matter is never erased, whether the reader leaves the matter, changes role or leaves the firm.
5. A matter that's closed to someone stays closed to them.
6. An assignment that ends unread leaves no mark, whether it's withdrawn, its matter is archived or its lawyer's invitation is canceled.
7. Someone who knows both sides of a recorded conflict can see neither side's notes, whichever fact came last.
8. Nobody is given a matter that's closed to them.
9. Nobody is assigned until the officer has been shown what that would close, and who would remain, as things stand at that moment.
10. Only an officer changes matters, conflicts and assignments, or records outside knowledge.
11. Nothing in the audit trail is ever changed or removed.
12. Each first opening, conflict, retraction, record of outside knowledge, acknowledgment and block is in the audit trail. So is each invitation, canceled invitation, change of role, disabling and enabling. Nothing is there that didn't happen.
13. A matter is never removed, and an archived matter has no team.
14. Only a lawyer whose account is enabled is given a matter.
15. Nobody's name ever changes, and someone who knows a matter keeps their profile.
16. Nobody is given a name that someone else has.
17. Nobody is sent the text of a withheld note. A note is *withheld* if it was written or last edited at or after its author first opened a matter that's recorded as opposing the note's matter, or at or after the start of their outside knowledge of one.
18. Searching for a matter and choosing it never brings a warning about unsaved text.
19. Someone whose unsaved note or reason is about to be lost, as they leave the page or by someone else's change, is warned.
20. Once outside knowledge is recorded, that person never gets an opposing matter or its notes, even from a screen that was already open.
21. Nothing erases or alters a record of outside knowledge, or an acknowledgment.
22. Outside knowledge never lets anyone see or write a note, and no screen calls it opening or reading.
23. Only officers see a record's reason, day and officer.
24. Only the person themselves acknowledges their outside knowledge, once for each matter. No wall waits for that.
25. A tile on "My matters" never shows another matter's note, or keeps words that have been edited away or deleted.
26. Looking at "My matters" changes nothing, and adds nothing to the audit trail.
27. The app never lets an officer send a conflict whose consequences it hasn't shown.
28. No reason or note that someone typed is left on the device.
29. A tab that someone comes back to never shows a note that was closed to them, withheld or deleted while they were away, even for a moment.

## Other rules that a user would notice
- Someone who knows both sides is blocked from those two matters, for good. Their other work goes on. The trail has one block for each such conflict, from when they first know both of its sides.
- An assignment alone closes nothing. A lawyer can be assigned to both sides while they know neither. The officer is warned, and the first side that the lawyer opens closes the other.
- A conflict can only be taken back while nobody knows either side, and there are no client waivers. So one that's recorded by mistake against a matter that someone knows is permanent at once, as its dialog warns.
- Outside knowledge can be recorded for any person and any matter, including an officer, the invited, the disabled and the archived. It has a day, and a reason of 1 to 300 characters.
- That day counts from its start in the time zone of the officer's device, and can't be in the future there. Every screen shows the day as it was entered.
- Another record for the same person and matter is refused unless it starts earlier, as the same day does in a zone further east. Both stay, and the earliest counts.
- Before recording it, an officer sees what would close, who would remain, which assignments would stop and whether it blocks the person. They're warned about withheld notes whenever the person would know both sides, even if they're blocked already.
- The invitation of someone with outside knowledge can't be canceled. They can be disabled instead.
- A lawyer's first screen asks them to acknowledge each matter that they know from outside, until they have. A record that starts earlier doesn't ask again. An officer isn't asked unless they become a lawyer.
- The overview lists the acknowledgments that are awaited from enabled lawyers, including the invited, in the order that each one's first record was made.
- An assignment only enters the audit trail when its notes are opened, even if its lawyer knows the matter from outside.
- A conflict is between two matters, and doesn't spread. If A opposes B and B opposes C, a lawyer may read both A and C. Two matters of one client each need their own conflicts.
- A withheld note is kept, and nobody can edit or delete it. The team sees its author and the date that it was written, and not whether it was edited. The conflict dialog warns about withheld notes whenever it would block someone, whether or not they wrote anything.
- A note that an older release saved as edited counts as edited after every opening, and after the start of any outside knowledge. If the server's clock is set back, a note still counts as written after all that its author was recorded as knowing, and an edit never makes it count as older. Saving a note unchanged isn't an edit.
- A blocked lawyer who repeats a request that was saved before their block, or before the server last started, is told only that it's done.
- Opening counts as reading, even if there are no notes yet.
- The tile of a matter that a lawyer has opened shows its latest note's author, time, "edited" and beginning, or else "No notes yet". The latest is the one at the top of its notes, so editing an older one doesn't change which it is. An open screen keeps up.
- The tile of a matter that they haven't opened says nothing of its notes, not even whether there are any (rule 2). If the latest note is withheld, the tile gives its author and time and says that it's withheld, and doesn't fall back on an older one (rule 17).
- A tile puts a note on one line of plain text. Each run of spaces, tabs and line breaks, including Unicode's others such as a no-break space, becomes one space, and any at either end is dropped. If more than 120 characters are left, counted as for a note's limit, it shows the first 120 and "…".
- After a tab has been hidden, or its session has ended, its saved notes are invisible until the server has answered afresh, and the page says why. That includes the tiles' notes and an edit in progress, but not a half-written new note. Someone who still has access then has their typing, their cursor and their place on the page as they left them.
- If an edit is lost because its note was closed to them or deleted while they were away, the warning doesn't quote it, since it has the note's words (rules 19 and 29). Any other warning of lost typing does.
- A lawyer is *available* for a matter if it isn't closed to them and their account is enabled. Someone who has been invited, and hasn't signed in yet, counts.
- A preview lists apart the colleagues who are assigned to an opposing matter that they haven't opened, and doesn't count on them when it warns of a shortage.
- A preview lists an archived matter that would close, but not who would remain for it.
- A withdrawal is stopped once if the lawyer has opened the notes since the officer saw them as unread.
- The question before archiving names those on the team who have read the notes. Archiving is stopped once if anyone that it didn't name has opened them by then.
- A lawyer is told what opening a matter would close to them, and is stopped once if that has changed since. Someone who returns to a matter that they've read isn't asked again.
- An assignment that closes to its lawyer stays listed until an officer withdraws it. It gives no access, and doesn't count toward the team.
- Matters are numbered from 1001, and are never deleted. Archiving one withdraws its team and keeps its notes and its walls. Restoring it doesn't bring the team back. Doing either a second time does nothing.
- "Record a conflict" says that it's waiting, and keeps the reason, until it can show the consequences. Once a form has shown them, recording a conflict or outside knowledge is never held up by an outdated screen. The officer is told afterward whom it blocked.
- The audit trail records the first time that each lawyer opens a matter, and not later visits. It holds nothing of what the notes say.
- The trail names each matter by its current title, and keeps the old one in the entry for a renaming.
- An entry about an account names the person, even after their invitation is canceled. An invitation's has the address and role too, a cancellation's the address, and a change of role's both roles, even if it's made by inviting again. None mentions an assignment, or is in a matter's history.
- A resent link, a refusal or a request that changes nothing adds no entry. Nor does an admin who is added by ADMIN_EMAIL, or a change to an account that an older release made.
- A search of the walls, or in a picker, is split into words at its spaces, and finds whatever has each of them, in any order. Part of a word will do, case and accents are ignored, and spaces alone find everything. A wall's words are the titles, clients, numbers and listed lawyers of both sides, a matter's are its title, client and number, and a person's are their name and address.
- A picker shows the 50 newest matters that match, or the first 50 people by name, and says how many more do.
- The overview shows the 50 lowest-numbered understaffed matters. If there are more, it says how many, and links to the list of matters. Its other warnings are always all shown.
- The overview shows how to get started until the first matter is listed.
- A matter's history has the entries about that matter, including each conflict that it's a side of. A download always has the whole trail.
- A lawyer who is disabled, or made an officer, keeps their assignments but can't use them. The overview asks an officer to withdraw them. Canceling an invitation removes its assignments.
- Inviting a pending address under another name is refused, until that invitation has been canceled. Under a name that counts as the same, it sends a new link and keeps the first spelling.
- A person's name is set by their invitation. An admin who is added by ADMIN_EMAIL is called Admin, Admin 2 and so on.
- Two names are the same if they have the same letters, accents and digits, whatever their case, spaces and punctuation. I, i, İ and ı count as one letter, however the dot is encoded. Two accounts that an older release gave the same name both go on working.
- Neither the page nor the browser stores what's typed in any field, within the limits that README.md gives. So the page asks before someone leaves an unsaved form, and a crash of the browser loses it. Closing a form by its Cancel or Back button, or its dialog by Escape, throws the typing away without asking.
- No search counts as unsaved typing, however it ends. None is in the address, so a reload forgets it.
- Lawyers are offered for a matter in order of how few matters it would close to them, and then of how few they're on.
