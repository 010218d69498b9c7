# Reviews

## 2027-01-08, of 1abb303
I ran the built server, and drove it over HTTP and in Chromium. I found three bugs. None lets one account open both sides, or has the server send a note that it shouldn't.

### Bugs, worst first

**1. A Turkish name in another case gets a second account, with no walls.**
- Input: "Ali Yılmaz" opens the bid, which opposes the defense, and is then disabled. An officer invites "Ali YILMAZ" at another address.
- Right answer: "Someone with that name already has an account". NOTES.md says that two names are the same "whatever their case", and rule 16 gives a name to one person. YILMAZ is how Yılmaz is written in capitals, so this isn't the other spelling that README.md warns of.
- What it did: it accepted the invitation. The new account was assigned to the defense and opened its notes. "İpek Işık", "İPEK IŞIK" and "ipek işık" got three accounts. "STRAUSS" is rightly refused beside "Strauß".

**2. Coming back to a tab shows notes that have since been deleted, withheld or closed to their reader.**
- Input: Cy has "My matters" open, with a note on a tile, and switches to another browser tab. The note is deleted. Two minutes later Cy switches back. The network is up throughout.
- Right answer: the words don't appear. A tile never keeps deleted words (rule 25), and a blocked lawyer sees neither side's notes (rule 7). README.md says that a blocked lawyer's page "clears within moments" unless it's offline. src/tiles.tests holds Back to this, "even for a moment".
- What it did: the tab still had the words after the two minutes, and showed them until the server next answered. That was 0.04 s on loopback, and 1.5 s with 1.5 s of latency. So did a tile whose note had been withheld, and the whole notebook of a lawyer who had been blocked.
- Signing in again does the same. Bo, who has read both the bid and the defense, is disabled with the bid's notes open, which hides them. The conflict is recorded, he's enabled, and he signs in on that tab. The notes come back, marked "Opened", for one round trip before "You're blocked from this matter". So do a tile's deleted or withheld words.

**3. A click beside a dialog throws away a typed reason, with no warning.**
- Input: in "Record a conflict", choose a matter, type a reason, and click the dimmed page.
- Right answer: the dialog stays, or asks first. NOTES.md says that the page asks before someone leaves an unsaved form, and excepts only Cancel, Back and Escape. Rule 19 is there to keep a reason from being lost unawares.
- What it did: the dialog closed and the reason was gone, with no question or notice. "Record outside knowledge", "List a matter" and "Invite a colleague" do the same.

### For the owner to decide
I tried each of these. All but the last are named in README.md or NOTES.md, or follow from them.
- **A mistyped address can shed a new hire's wall.** Di is invited at a wrong address, and her outside knowledge is recorded. The invitation can't then be canceled, and her name is refused at the right address, with the advice to add a middle name. "Di M" is accepted, and is offered the opposing matter. Should an officer be able to correct a pending address?
- **Another spelling gets a second account,** even one that looks the same, such as "Аnn" with a Cyrillic А.
- **Restoring a backup forgets readings.** Cy opened one side, the data was restored from before that, and he opened the other. A log that's cut short after a crash forgets one too, and only the server's log says so.
- **A mistaken record of outside knowledge is permanent.** The form refuses the year 0202, but takes 1799. The latest ticket confirms that records stay.
- **An offline tab keeps a blocked lawyer's notes,** with a notice that it's out of date, until it reconnects.
- **Signing out in one tab discards an unsent note in another,** and neither tab asks. That one then says "A change made by the previous account may or may not have been saved", though the note was never sent.

### Also tried, and right
- Visitors and lawyers calling officers' queries, unknown ids, an officer inviting a pending admin again, and ADMIN_EMAIL set to a lawyer's or an officer's address.
- 60 six-way races to open both sides, a repeated request before and after a crash, and one note edited and deleted from two screens.
- A 70-second outage with a note half written, typing while a save is on its way, a promotion with the notes open, and Back after signing out or leaving the site.
- Notes of 10,000 emoji or 5,000 lines, odd spaces at the tile's limit, and quotes, formulas and line breaks in the CSV.
- Outside knowledge on a day with no midnight, on a day that its zone skipped, and on either side of the date line.
- The longest names, titles and reasons at 340 pixels. No screen scrolls sideways, though a picker's list does for a very long title.
- 400 lawyers, 20,000 matters, 12,000 conflicts, 4,000 records and 13,000 notes. "My matters" with 50 tiles took 0.3 s. The slowest screens were previews: 5 s where 60 matters each oppose 60 others, and 11 s for a matter with 500 opponents.
