# Reviews

## 2027-01-08, of 1abb303
I ran the built server, and drove it over HTTP and in Chromium. I found three bugs. None lets one account open both sides, or has the server send a note that it shouldn't.

### Bugs, worst first

**1. A Turkish name in another case gets a second account, with no walls.**
- Input: "Ali Yılmaz" opens the bid, which opposes the defense, and is then disabled. An officer invites "Ali YILMAZ" at another address.
- Right answer: "Someone with that name already has an account". NOTES.md says that two names are the same "whatever their case", and rule 16 gives a name to one person. YILMAZ is how Yılmaz is written in capitals, so this isn't the other spelling that README.md warns of.
- What it did: it accepted the invitation. The new account was assigned to the defense and opened its notes. "İpek Işık", "İPEK IŞIK" and "ipek işık" got three accounts. "STRAUSS" is rightly refused beside "Strauß".

**2. Coming back to a tab shows notes that have since been deleted, withheld or closed to their reader.**
- Input: Cy has "My matters" open, with a note on a tile, and switches to another browser tab. The note is deleted. Two minutes later Cy switches back. The network is up throughout.
- Right answer: the words don't appear. A tile never keeps deleted words (rule 25), and a blocked lawyer sees neither side's notes (rule 7). README.md says that a blocked lawyer's page "clears within moments" unless it's offline. src/tiles.tests holds Back to this, "even for a moment".
- What it did: the tab still had the words after the two minutes, and showed them until the server next answered. That was 0.04 s on loopback, and 1.5 s with 1.5 s of latency. So did a tile whose note had been withheld, and the whole notebook of a lawyer who had been blocked.
- Signing in again does the same. Bo, who has read both the bid and the defense, is disabled with the bid's notes open, which hides them. The conflict is recorded, he's enabled, and he signs in on that tab. The notes come back, marked "Opened", for one round trip before "You're blocked from this matter". So do a tile's deleted or withheld words.

**3. A click beside a dialog throws away a typed reason, with no warning.**
- Input: in "Record a conflict", choose a matter, type a reason, and click the dimmed page.
- Right answer: the dialog stays, or asks first. NOTES.md says that the page asks before someone leaves an unsaved form, and excepts only Cancel, Back and Escape. Rule 19 is there to keep a reason from being lost unawares.
- What it did: the dialog closed and the reason was gone, with no question or notice. "Record outside knowledge", "List a matter" and "Invite a colleague" do the same.

### For the owner to decide
I tried each of these. All but the last are named in README.md or NOTES.md, or follow from them.
- **A mistyped address can shed a new hire's wall.** Di is invited at a wrong address, and her outside knowledge is recorded. The invitation can't then be canceled, and her name is refused at the right address, with the advice to add a middle name. "Di M" is accepted, and is offered the opposing matter. Should an officer be able to correct a pending address?
- **Another spelling gets a second account,** even one that looks the same, such as "Аnn" with a Cyrillic А.
- **Restoring a backup forgets readings.** Cy opened one side, the data was restored from before that, and he opened the other. A log that's cut short after a crash forgets one too, and only the server's log says so.
- **A mistaken record of outside knowledge is permanent.** The form refuses the year 0202, but takes 1799. The latest ticket confirms that records stay.
- **An offline tab keeps a blocked lawyer's notes,** with a notice that it's out of date, until it reconnects.
- **Signing out in one tab discards an unsent note in another,** and neither tab asks. That one then says "A change made by the previous account may or may not have been saved", though the note was never sent.

### Also tried, and right
- Visitors and lawyers calling officers' queries, unknown ids, an officer inviting a pending admin again, and ADMIN_EMAIL set to a lawyer's or an officer's address.
- 60 six-way races to open both sides, a repeated request before and after a crash, and one note edited and deleted from two screens.
- A 70-second outage with a note half written, typing while a save is on its way, a promotion with the notes open, and Back after signing out or leaving the site.
- Notes of 10,000 emoji or 5,000 lines, odd spaces at the tile's limit, and quotes, formulas and line breaks in the CSV.
- Outside knowledge on a day with no midnight, on a day that its zone skipped, and on either side of the date line.
- The longest names, titles and reasons at 340 pixels. No screen scrolls sideways, though a picker's list does for a very long title.
- 400 lawyers, 20,000 matters, 12,000 conflicts, 4,000 records and 13,000 notes. "My matters" with 50 tiles took 0.3 s. The slowest screens were previews: 5 s where 60 matters each oppose 60 others, and 11 s for a matter with 500 opponents.

## 2027-01-08, a second review, of b82748c
The code is as it was above, so bugs 1 to 3 are still open. I looked where that review didn't, over HTTP and in Chromium, and found five more. None lets one account open both sides, or has the server send a note that it shouldn't.

### Bugs, worst first

**4. Confidential reasons and half-written notes stay on the device after signing out.**
- Input: in Chromium with an ordinary profile, Olga records a conflict and some outside knowledge, each with a reason, searches the trail, and signs out. Bo signs in, half writes a note, waits 12 seconds and signs out. The browser is closed.
- Right answer: none of those words is on the device. NOTES.md says "Nothing that's typed is stored on the device", and rule 23 keeps a record's reason to officers. Lawyers from both sides may share a computer.
- What it did: both reasons were in the profile, whole and unencrypted, among the browser's autofill entries (Default/Web Data). Bo's note was in its saved session (Default/Sessions), as another was after the browser was killed. The search was in both, and in its history. I read these from the files, and didn't get the headless browser to suggest one.

**5. A conflict can block someone for good without any of its dialog's warnings.**
- Input: Ann has read the bid and the defense. Olga opens "Record a conflict" on the defense, and her network drops. She chooses the bid, types a reason and presses "Record conflict". The network is back two seconds later.
- Right answer: she first sees that Ann will be blocked, that notes will be withheld, and "This can't be undone". NOTES.md says that the dialog warns of permanence, and of withheld notes "whenever it would block someone". In the same outage, "Record outside knowledge" keeps its button disabled.
- What it did: the dialog had only the two titles, the reason and a working button, with no sign that anything was missing from it. The page's foot said "This page couldn't be brought up to date". The conflict was saved, and Olga first heard of the block from "It blocks Ann". NOTES.md lets an outdated screen record a conflict, but this one had shown no consequences at all.

**6. The Walls search says that a wall isn't there when it is.**
- Input: Acme's "Takeover bid" opposes Birch's "Bid defense", and Ann has read the bid. Search Walls for "Acme Birch", "Takeover Acme", "1001 1002", or "Ann " with the space that a phone adds after a word.
- Right answer: that wall. The field says "Search by matter, client or lawyer", and naming both parties is the obvious way to ask whether they're opposed. The search on Matters finds "acme bid", and the one on People finds "Ann ".
- What it did: each gave "No wall matches that." So did "O’Brien estate", just as the screen shows it, for a title that was saved with two spaces. The picker in "Record a conflict" likewise says "No matches" for "Birch defense" or "1002 ".

**7. One very large matter takes down its own page, and Walls for the whole firm.**
- Input: a bankruptcy that 40 lawyers have opened, and that opposes 1,500 creditors' claims. That's extreme, but no limit rules it out.
- Right answer: both pages within a few seconds. At 1,000 opponents, the overview and a lawyer's first screen each get their answer in under 0.1 s.
- What it did: on a release build, both pages ended in "The server can't be reached", and Walls hadn't recovered after two minutes. Such conflicts can't be retracted. With 1,000 opponents they took 23 and 28 s, and with 500 they took 7 s. With 500 and 20 lawyers, they took 3 and 5 s.

**8. Escape on "Your session has ended" throws away a reason that's hidden behind it.**
- Input: Olga has typed a conflict's reason when her session ends. She presses Escape three times at the sign-in form, which doesn't move, and then signs in.
- Right answer: the reason is still there, as it is after two presses or none, or else she's warned (rule 19). NOTES.md excepts Escape on a form's own dialog, but she couldn't see that one.
- What it did: the dialog and the reason were gone, with no question or notice.

### For the owner to decide
I tried each of these. The first three follow from README.md or NOTES.md.
- **A teammate who has read a note that's later withheld keeps working.** Bo read the defense, and wrote "Birch will take 40" in the bid, where Ann read it. After the conflict, neither the matter's team nor the trail says that a note was withheld, or that Ann could have seen it.
- **A client's second matter has no wall.** Ann, who had read the bid against Birch, was given Birch's new "Bid defense: appeal" and opened it. Her preview had no warning.
- **A blocked lawyer can keep one of their own notes on the screen.** Ann had added a full stop to a saved note when she was blocked. The warning about unsaved text quoted the whole note, and followed her to "My matters". Rules 7 and 19 pull different ways here.
- **An officer who is made a lawyer has no walls,** though they could read every reason on both sides. Olga recorded a conflict, was made a lawyer, and was given one of its sides and opened it.
- **An invitation outlasts the admin who sent it.** Zed invited another admin, and was disabled. The link still worked, and the new admin enabled Zed.
- **Nobody is told that an invitation bounced.** After the relay refuses the address, People still says "Invited", and only the server's log says otherwise.

### Also tried, and right
- Mail through a relay that was down, refused one address and hung on another, with a crash in between. The good invitation arrived once, and a canceled one never did. Also missing mail settings, and odd addresses.
- 50 races of two admins demoting or disabling each other, an invited person who is disabled and enabled, and ADMIN_EMAIL set to a demoted admin's or a pending address.
- A second server on the same data through a link, which is refused.
- A change that arrives while someone is confirming an opening, a withdrawal or an archiving, or is looking at a preview. A double click on a tile and a held Enter open nothing.
- A half-written note through a change of password or a sign-in in another tab, "Start over", and a script that loads late. An edit through a colleague's note and a crash.
- Notes with `</script>`, NUL or half a surrogate pair, and odd page numbers and ids in addresses.
- A matter with 3,000 notes of 2,000 characters, which draws in 2.5 s, though typing there lags. A trail of 90,000 entries is searched or downloaded in 0.3 s.
