# Reviews

## 8 January 2027, at 53b86e2

I found two bugs. Both need a book far larger than a ward is likely to have, though within the limits in NOTES.md. I found none at ordinary sizes.

### What I tried
- **The built server, against a separate model:** about 1,760 drawn drafts and corrections, mostly on shared sections and dates. They were published alone, together and at once, and postponed and withdrawn, with the server killed now and then. Decisions, verdicts, drafts that wait for or need each other, marks, wordings, histories and comparisons all agreed, and no clash was missed.
- **Accounts:** a stranger, an architect and an administrator on the desk's calls, joining while invited, inviting a member, being demoted with a screen open, and Back after signing out. An architect's open page was sent nothing when a correction was started.
- **The page, in Chromium:** double clicks, repeated Escape, a colleague's submitting or a session's ending during typing, a link out of a dialog, dates typed a key at a time, odd addresses, searches and pastes, and changes to white space alone.
- **Size:** 500 sections of the greatest length, with corrections and rewritings of all of them.

### Bugs
Both start from a No. 1 that inserts sections 1 to 500, each with a text of 9,990 × 建. That's the README's 15 MB book.

**1. An amendment is accepted that leaves the rulebook unreadable, for good once it's in force.**
- *Input:* Date No. 1 on 1 April 2000. Publish eleven more, a year apart from 1 April 2001. Each replaces the whole text of 100 sections with 9,990 of another kanji, taking sections 1 to 100, 101 to 200 and so on in turn. That's 81 MB of instructions in all. Open the rulebook, and read today's as an architect.
- *Right answer:* The 500 sections, since SPEC.md has architects read the text of any day, and it's still only 15 MB. Or else No. 12 should have been refused. README.md gave no limit on what's published.
- *What it did:* It accepted all twelve. The rulebook then says "Something went wrong.", because `reading/edition` answers 507, over the memory limit. The day before No. 12 starts can still be read. A restart doesn't help, and No. 12 can't be withdrawn, since it's in force.
- With the rulebook open and dates from 2030, comparing failed from No. 11 on, and the wording of 2100 from No. 12. Publishing went on being accepted until No. 18, at 117 MB.

**2. The only draft on the desk can't be opened, at 30 MB.**
- *Input:* Publish a No. 2 that replaces the whole text of all 500 sections with 9,990 × 築. Write a later draft that replaces each of those with 9,990 × 物, and open it.
- *Right answer:* Its screen. README.md put that screen's limit at about 110 MB of drafts.
- *What it did:* It accepted the instructions and lists the draft, but `drafts/one` answers 507. That screen has the only buttons for editing, submitting or deleting it.

### For the owner to decide
I saw each of these. README.md or NOTES.md allows all but the last two, but they could hurt a user.
1. **A published instruction can come to change something else, with no warning.** Section 9 is "A fence is 2 m high.", and a published amendment changes "2 m" to "3 m" in 2028. An earlier one then rewrites it as "A fence is 1 m high, and 2 m from the road." That's accepted, and 2028 reads "1 m high, and 3 m from the road".
2. **Part of a sum or of a reference can still be replaced.** 億 isn't a figure, so changing 5000万円 to 3億円 turns 1億5000万円 into 1億3億円. Changing "Section 12" to "Section 13" turns "Section 12-2" into "Section 13-2", and 第12条の2 goes the same way. "5 m" is found in "5 m2", and "10" in "1/10".
3. **A correction goes behind the other amendments of its day, which can change the wording.** Nos. 2 and 3 start on one day, and each adds a sentence after "needed." The text ends "This excludes shops. Lights are banned." A correction of No. 2 with nothing changed applies cleanly, and it then ends "Lights are banned. This excludes shops."
4. **A full desk can't be cleared from the page.** With eight corrections of the 15 MB book, the list and every draft's screen, even a tiny draft's, are refused with "Something went wrong." So no Delete button can be reached. The list alone is refused at seven.
5. **Setting the server's clock back reopens a day.** An architect read an amendment as in force at 01:00 on its first day. With the clock set back two hours, an officer withdrew it, and that day's wording changed.
6. **Pasted labels such as 第42条 and "SECTION 43" become part of the section before,** and aren't pointed out. Only the list of the sections that were found shows it.
7. **A rulebook that's printed during a search looks whole.** It's headed "Building Rules, as in force on 1 August 2027, 8 sections", has only the one section that matched, and doesn't mention the search.
8. **The 15 MB book is slow to draw.** In headless Chromium, the rulebook took 19 s, a search for a common word 25 s, and an amendment or a draft of every section about 25 s. At a tenth of that size, each took 3 to 4 s.

## 8 January 2027, a second review, at 3b12486

I looked where the review above didn't, and found one small bug. I found no lost data and no wrong wording. The code hasn't changed, so the two bugs above are still open.

### What I tried
- **Two people on one thing, in Chromium:** two drafters editing one instruction, a draft changed under an officer's question or dialog, an instruction moved while it's being removed, and a correction started or published under the dialog for withdrawing. No press acted on words that hadn't been shown, and typing that was displaced was quoted.
- **The page otherwise:** reordering instructions and drafts on a slow line, changing the day while offline, a save while the server is down, Japanese input methods, pastes that are repeated or too large, links to a section, other time zones, and ten screens and two dialogs at 360 pixels.
- **Odd text:** redlines of moved, joined and Japanese paragraphs, markup in a section, and about 30 searches with ligatures, half-width kana and combining marks.
- **Accounts:** two administrators demoting each other at once, 60 times, which always left one. Also joining by a mailed code, disabled and withdrawn invitations, a repeated call across a restart, and what the server's own drawing of a screen gives an outsider.
- **Saved data:** a release started on the data of e23a9fd, and then that version again, which refused it. A second server on one folder is refused too. A log that's cut by half is refused, and one that's cut by a few bytes loses its last change, with a warning in the server's log.
- **Load:** 200 open rulebooks of 300 sections, 50 of the 15 MB book, 4,000 instructions on one long section, and 40 drafts that each name all of 300 sections. Nothing was refused, and no call that I timed took two seconds. With 24 such drafts of the 15 MB book, their list took three.
- **Not tried:** `stet deploy docker`, out/backup and a release's `--verify`, which need tools that this copy of Stet leaves out.

### Bugs
**1. Searching a list for a date or a check that it shows finds nothing.**
- *Input:* Publish "Taller houses", which replaces "10 m" with "12 m" from 1 July 2027. In Amendments, search for "1 July 2027", or "July". Then write a draft that replaces "10 m" with "9 m" from 1 May 2027, and in Drafts search for "Would break".
- *Right answer:* That amendment, and that draft. Their rows read "1 July 2027" and "Would break a published amendment", and the same box does find the other columns as they're shown, such as "Upcoming" and "Being drafted".
- *What it did:* It lists no rows, so an architect could conclude that nothing starts in July. "Applies cleanly" finds nothing either. The rows are found by "2027-07-01", "undermines" and "ready", which the lists never show.

### For the owner to decide
I saw each of these. None breaks a rule in README.md or NOTES.md, but they could hurt a user.
1. **Publishing a correction can undo a colleague's postponement of a moment before.** No. 2 and its submitted correction both start on 1 July 2027. While one officer has the question "Publish?" open, another postpones No. 2 to 1 April 2028. The first one's press is accepted, and the rule starts on 1 July 2027 after all. Only a line behind the question gives No. 2's new date. A withdrawal or a postponement is stopped in that case.
2. **Opening the rulebook strands the past amendments that are still on the desk, for good.** With a submitted draft dated 1 April 2023, opening is accepted, and that draft can then never be published with its true date. The question gives the rule, but doesn't say that any draft is affected. Opening is also accepted when the original rules are such a draft, if a future amendment stands.
3. **Characters that look the same are different words.** Text copied from a PDF can have ⾼ (U+2FBC) for 高. In a section with one 高さ of each kind, replacing it "twice" is refused, and "once" is published and leaves the other. The rulebook's search says "No section has" such words. It also misses 葛飾区 where 葛 has a variation selector, and ガレージ where the voicing marks are separate characters.
4. **A correction that can never be published still clashes.** Start a correction of "Taller houses", withdraw the original, and draft "10 m" to "15 m" from 1 September. That draft is marked "Clashes with another draft", and its screen says that "publishing one may block the other". It doesn't say that the other is "Nothing left to correct".
5. **A draft can be told to wait for one that's too late.** It says "It would apply if Draft, X were published first", although X's date has passed.
6. **Searching the rulebook for "Section 2" finds no section 2,** though that's how it's headed. "2" finds it.
