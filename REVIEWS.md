# Reviews

## 8 January 2027, at 53b86e2

I found two bugs. Both need a book far larger than a ward is likely to have, though within the limits in NOTES.md. I found none at ordinary sizes.

### What I tried
- **The built server, against a separate model:** about 1,760 drawn drafts and corrections, mostly on shared sections and dates. They were published alone, together and at once, and postponed and withdrawn, with the server killed now and then. Decisions, verdicts, drafts that wait for or need each other, marks, wordings, histories and comparisons all agreed, and no clash was missed.
- **Accounts:** a stranger, an architect and an administrator on the desk's calls, joining while invited, inviting a member, being demoted with a screen open, and Back after signing out. An architect's open page was sent nothing when a correction was started.
- **The page, in Chromium:** double clicks, repeated Escape, a colleague's submitting or a session's ending during typing, a link out of a dialog, dates typed a key at a time, odd addresses, searches and pastes, and changes to white space alone.
- **Size:** 500 sections of the greatest length, with corrections and rewritings of all of them.

### Bugs
Both start from a No. 1 that inserts sections 1 to 500, each with a text of 9,990 × 建. That's the README's 15 MB book.

**1. An amendment is accepted that leaves the rulebook unreadable, for good once it's in force.**
- *Input:* Date No. 1 on 1 April 2000. Publish eleven more, a year apart from 1 April 2001. Each replaces the whole text of 100 sections with 9,990 of another kanji, taking sections 1 to 100, 101 to 200 and so on in turn. That's 81 MB of instructions in all. Open the rulebook, and read today's as an architect.
- *Right answer:* The 500 sections, since SPEC.md has architects read the text of any day, and it's still only 15 MB. Or else No. 12 should have been refused. README.md gave no limit on what's published.
- *What it did:* It accepted all twelve. The rulebook then says "Something went wrong.", because `reading/edition` answers 507, over the memory limit. The day before No. 12 starts can still be read. A restart doesn't help, and No. 12 can't be withdrawn, since it's in force.
- With the rulebook open and dates from 2030, comparing failed from No. 11 on, and the wording of 2100 from No. 12. Publishing went on being accepted until No. 18, at 117 MB.

**2. The only draft on the desk can't be opened, at 30 MB.**
- *Input:* Publish a No. 2 that replaces the whole text of all 500 sections with 9,990 × 築. Write a later draft that replaces each of those with 9,990 × 物, and open it.
- *Right answer:* Its screen. README.md put that screen's limit at about 110 MB of drafts.
- *What it did:* It accepted the instructions and lists the draft, but `drafts/one` answers 507. That screen has the only buttons for editing, submitting or deleting it.

### For the owner to decide
I saw each of these. README.md or NOTES.md allows all but the last two, but they could hurt a user.
1. **A published instruction can come to change something else, with no warning.** Section 9 is "A fence is 2 m high.", and a published amendment changes "2 m" to "3 m" in 2028. An earlier one then rewrites it as "A fence is 1 m high, and 2 m from the road." That's accepted, and 2028 reads "1 m high, and 3 m from the road".
2. **Part of a sum or of a reference can still be replaced.** 億 isn't a figure, so changing 5000万円 to 3億円 turns 1億5000万円 into 1億3億円. Changing "Section 12" to "Section 13" turns "Section 12-2" into "Section 13-2", and 第12条の2 goes the same way. "5 m" is found in "5 m2", and "10" in "1/10".
3. **A correction goes behind the other amendments of its day, which can change the wording.** Nos. 2 and 3 start on one day, and each adds a sentence after "needed." The text ends "This excludes shops. Lights are banned." A correction of No. 2 with nothing changed applies cleanly, and it then ends "Lights are banned. This excludes shops."
4. **A full desk can't be cleared from the page.** With eight corrections of the 15 MB book, the list and every draft's screen, even a tiny draft's, are refused with "Something went wrong." So no Delete button can be reached. The list alone is refused at seven.
5. **Setting the server's clock back reopens a day.** An architect read an amendment as in force at 01:00 on its first day. With the clock set back two hours, an officer withdrew it, and that day's wording changed.
6. **Pasted labels such as 第42条 and "SECTION 43" become part of the section before,** and aren't pointed out. Only the list of the sections that were found shows it.
7. **A rulebook that's printed during a search looks whole.** It's headed "Building Rules, as in force on 1 August 2027, 8 sections", has only the one section that matched, and doesn't mention the search.
8. **The 15 MB book is slow to draw.** In headless Chromium, the rulebook took 19 s, a search for a common word 25 s, and an amendment or a draft of every section about 25 s. At a tenth of that size, each took 3 to 4 s.
