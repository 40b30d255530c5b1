# Notes

## Rules that always hold

### Who may do what
- Nobody reads anything without signing in. Anyone may join, as an architect.
- An **architect** reads what's published, once the rulebook is open, and can learn nothing about a draft.
- A **drafter** also reads, writes, submits and deletes drafts, including corrections. Nobody else changes a draft's words.
- A **legal officer** also reads drafts, and is the only one who publishes, postpones, withdraws or opens the rulebook.
- An **administrator** manages the accounts, and otherwise sees what an architect does.

### The wording
- The wording on a day is what the amendments that stand, and have started by then, make of it. They apply in order of their starting dates, and then of their numbers, even if one was postponed to that day.
- An instruction applies only if its section has exactly the words that it names, exactly as many times as it says, and it never changes just a part of a number or of a Latin word. It changes no section but its own, and nothing at all if it doesn't apply.
- A repealed section stays repealed, and its number is never given to another.
- Every instruction of every amendment that stands applies. Publishing, postponing or withdrawing is refused if it would break one, whatever was decided a moment earlier.
- No publishing leaves a day's wording, or a comparison of two days, unreadable. It's refused if the amendments that would stand are over the limit on size.

### Opening the rulebook
- The existing rules and their history come in as ordinary amendments, which may have past dates until the rulebook is opened. Opening takes at least one amendment that stands.
- Once the rulebook is open it stays open, and the wording for today or an earlier day never changes. So an amendment then starts no sooner than the day after it's published.

### Publishing, postponing and withdrawing
- A submitted draft's words don't change unless it's first taken back or returned. Until then its date only moves if a legal officer postpones it, and it leaves the desk only by being published.
- What's published is, word for word, the submitted draft that the legal officer saw. No draft is published twice.
- Amendments are numbered from 1 in the order that they're published. None is ever reworded, brought forward or taken off the record, which truly says who published, postponed or withdrew it, and when.
- Two to ten submitted drafts can be published together, and get consecutive numbers in the officer's order. Only the end result has to apply, and no two may correct the same amendment.
- Only a pending amendment can be postponed, withdrawn or corrected.
- Withdrawal is final. The amendment keeps its number, its instructions and its record, where architects can read why it was withdrawn. It counts for nothing in any wording, history, comparison or check, so a section number that only it inserted is free.

### Corrections
- A correction is a draft that's marked as correcting one amendment, its original. Publishing it withdraws that original, and each then links to the other. Withdrawing the correction doesn't restore the original.
- No correction is published over a postponement that the officer wasn't shown.
- A correction, or a publishing together, happens wholly or not at all. Nobody ever reads half of one, even after a crash.
- An amendment is marked "Being corrected" just when a correction of it is under way, and only for drafters and legal officers. That's from when the correction is started until it's published or deleted, or its original stops being pending, whatever its stage and its check.

### Typing
- Pasting never loses, repeats or reorders words. Apart from each section's label and the white space around its parts, all that's pasted ends up in one heading or one text. Sections that are laid out as README.md says come back with the same numbers, headings and texts.
- Escape alone never loses what a drafter or a legal officer has typed in a dialog.

## Other rules that a user would notice

### Sections and instructions
- A day begins at midnight in Tokyo, wherever the reader is.
- Sections are never renumbered. One that goes between 12 and 13 takes a branch number, 12-2, as in Japanese law, and 12-2-2 goes after that.
- A replacement is in a section's text or in its heading. It may delete words, but can't leave either blank.
- Words whose occurrences overlap, as ああ does in あああ, don't match, since it's unclear which is meant. If the words are there only inside longer numbers or Latin words, that's the reason given.
- A pasted text keeps a full-width space at its start, since that's how a Japanese paragraph is indented.

### Drafts
- Drafts belong to the desk, so any drafter may work on any of them.
- A draft that doesn't apply yet can still be saved and submitted, since it may be waiting for another. A clash between two drafts is a warning until one is published. Where two apply together, in either order, and neither does alone, each one's screen names the other.
- If a draft or a postponement would break another amendment's instruction, it's the one that's blamed, even where the harm is done by way of a third.
- A screen shows up to 50 of the published instructions that would break, and up to 50 clashes with each other draft. Before publishing together, it also shows each draft's first 50 instructions, with a link to the rest, and up to 50 of theirs that wouldn't apply. If there are more, it says how many.
- The question before opening the rulebook names, by title and date, each draft that opening would strand, at any stage and in the order that they were started. Those are the drafts dated today or earlier, and the corrections of amendments that have started, but never a correction whose original is withdrawn. The list follows changes, and is only a warning.

### Postponing, withdrawing and correcting
- A legal officer may postpone a submitted draft as well as a published amendment, and only to a later date. Postponing and withdrawing each need a reason, and architects can read a published amendment's.
- Postponing, withdrawing or publishing a correction is stopped if the amendment's date has moved since the officer saw it, and they can then press again. Whenever a correction's date differs from its original's, the question before publishing gives both.
- A withdrawn amendment's screen shows its instructions as they were written, and not their effect on any wording. Its record gives the time of the withdrawal in Tokyo, as well as the day.
- A correction starts as a copy of its original, and may be given an earlier date. Its date doesn't follow the original's.
- A correction's previews, check and clashes suppose that its original is withdrawn, and so do other drafts' clashes with it. Two corrections of one amendment clash.
- Once its original is no longer pending, a correction can never be published, and no screen suggests it. Its own screen says why, and it stays on the desk until a drafter deletes it.
- An amendment's screen lists its corrections that are under way, in the order that they were started, each with its own title, stage and starting date. The dialog for withdrawing it names them, and warns that they could then never be published. "Being corrected" is beside its title in the list, once, and on each "Next changed on" line that names it.

### Dialogs and searches
- In a drafter's or a legal officer's dialog, Escape asks whether to discard the changes if any field differs from how it opened, and otherwise closes it. A date that's only begun counts, and so does what was typed for another kind of instruction, but a colleague's edit doesn't. A second Escape goes back to the dialog, and Cancel never asks.
- A list's search finds a row by the words that it shows, including its date, its check and its badges. A date is also found as 2027-07-01, and sorts by its day.
- The rulebook's search ignores case, accents and variation selectors, and treats as the same whatever Unicode's form NFKC does, in what's typed and in the wording. Voicing marks count, so カ doesn't find ガ. A character that stands for several, such as ㎡, is highlighted whole. The editor finds a section's heading in the same way.
