# Notes

## Open questions
- What should a ward do once its amendments reach the limit on size? One that's in force can't be withdrawn, so an open rulebook that's full can take no more. For now the limit would have to be raised in a release.

## Rules that always hold

### Who may do what
- Nobody reads anything without signing in. Anyone may join, as an architect.
- An **architect** reads what's published, once the rulebook is open, and can learn nothing about a draft.
- A **drafter** also reads, writes, submits and deletes drafts, including corrections. Nobody else changes a draft's words.
- A **legal officer** also reads drafts, and is the only one who publishes, postpones, withdraws or opens the rulebook.
- An **administrator** manages the accounts, and otherwise sees what an architect does.

### The wording
- A withdrawn amendment counts for nothing in any wording, history, comparison or check. So in this part, "published" leaves those out, and a section number that only they inserted is free.
- The wording on a day is what the published amendments that have started by then make of it, in order of their starting dates.
- Of two amendments that start on the same day, the one that was published first applies first, even if it was later postponed to that day.
- An instruction applies only if its section has exactly the words that it names, exactly as many times as it says. One that doesn't apply changes nothing.
- A replacement never changes just a part of a number or of a Latin word, as README.md defines them.
- An instruction changes no section but its own.
- A repealed section stays repealed, and its number is never given to another.

### Pasting
- Pasting never loses, repeats or reorders words. Apart from each section's label and the white space around its parts, all that's pasted ends up in one heading or one text.
- Sections that are laid out by the rule in README.md come back with the same numbers, headings and texts.

### Dialogs
- Escape alone never loses what a drafter or a legal officer has typed in a dialog.

### Publishing, postponing and withdrawing
- Every instruction of every published amendment that isn't withdrawn applies. Publishing, postponing or withdrawing is refused if it would break one, whatever was decided a moment earlier.
- No publishing that's accepted leaves a day's wording, or a comparison of two days, unreadable. It's refused if the amendments that would stand are over the limit on size that README.md gives. Saved data that's already over it still loads.
- What's published is, word for word, the submitted draft that the legal officer saw. No draft is published twice.
- A submitted draft's words don't change unless it's first taken back or returned. Until then its date only moves if a legal officer postpones it, and it leaves the desk only by being published.
- Amendments are numbered from 1 in the order that they're published. Each keeps who published it and when, and a true record of every postponement.
- A published amendment is never reworded or brought forward under its own number, and never leaves the record.
- It's *pending* if it isn't withdrawn, and either hasn't started or is in a rulebook that isn't open yet. Only then can it be postponed, withdrawn or corrected.
- Withdrawal is final. The amendment keeps its number, instructions and record, and architects can read who withdrew it, when and why.
- A correction is a draft that's marked as correcting one amendment. Publishing it withdraws that original, and each then links to the other. Withdrawing the correction doesn't restore the original.
- No correction is published over a postponement that the officer wasn't shown.
- Two to ten submitted drafts can be published together, and get consecutive numbers in the officer's order. Only the end result has to apply, and no two may correct the same amendment.
- A correction, or a publishing together, happens wholly or not at all. Nobody ever reads half of one, even after a crash.
- The existing rules and their history come in as ordinary amendments, of which the first inserts the original sections. They may have past dates until a legal officer opens the rulebook to architects, which takes at least one amendment that isn't withdrawn.
- Once the rulebook is open it stays open, and the wording for today or an earlier day never changes.
- Once it's open, an amendment starts no sooner than the day after it's published, since an architect may already have relied on that day's wording.

### Showing that an amendment is being corrected
- A correction is *under way* from when it's started until it's published or deleted, or its original stops being pending. Its stage and its verdict make no difference.
- An amendment is marked "Being corrected" just when a correction of it is under way, and only for drafters and legal officers. An ordinary draft marks nothing.
- The marks change no day's wording, and nothing is accepted or refused because of one.

## Other rules that a user would notice
- A day begins at midnight in Tokyo, wherever the reader is.
- Sections are never renumbered. One that goes between 12 and 13 takes a branch number, 12-2, as in Japanese law, and 12-2-2 goes after that.
- If an instruction's words are in its heading or text only inside longer numbers or Latin words, that's the reason given.
- Words whose occurrences overlap, as ああ does in あああ, don't match, since it's unclear which is meant.
- A replacement is in a section's text or in its heading. It may delete words, but can't leave either blank.
- A heading has up to 200 characters, a section's text up to 10,000, and an amendment up to 500 instructions. Starting dates are in the years 1900 to 2199.
- A pasted text keeps a full-width space at its start, since that's how a Japanese paragraph is indented.
- If the amendments that stand are already over the limit on size, even a correction that's smaller than its original is refused, unless it brings them within the limit.
- A paste of more than about 2 MB is refused as too large, and has to be inserted in parts.
- In a drafter's or a legal officer's dialog, Escape asks whether to discard the changes if any field differs from how it opened, and otherwise closes it. A second Escape goes back to the dialog. Cancel never asks.
- Such a change includes a date that's only begun, and what was typed for another kind of instruction than the one that's chosen. It doesn't include a colleague's edit that has come in meanwhile.
- Drafts belong to the desk, so any drafter may work on any of them.
- A draft that doesn't apply yet can still be saved and submitted, since it may be waiting for another. A clash between two drafts is a warning until one is published.
- A withdrawn amendment's screen shows its instructions as they were written, and not their effect on any wording.
- If a draft or a postponement would break another amendment's instruction, it's the one that's blamed, even where the harm is done by way of a third.
- A screen shows up to 50 of the published instructions that would break, and up to 50 clashes with each other draft. If there are more, it says how many.
- Before publishing together, the officer is shown each draft's first 50 instructions, with a link to the rest, and up to 50 of the drafts' own instructions that wouldn't apply.
- A legal officer may postpone a submitted draft as well as a published amendment. Each needs a reason, and architects can read a published amendment's.
- A withdrawal needs a reason too, and its record gives the time in Tokyo as well as the day. As with postponing, it's stopped if the amendment's date has moved since the officer saw it, and they can then press again.
- A correction starts as a copy of its original, and may be given an earlier date. Its date doesn't follow the original's.
- Whenever a correction's date differs from its original's, the question before publishing gives both. Publishing it, alone or together, is stopped if the original has been postponed since that question was put, and the officer can then press again.
- A correction's previews, verdict and clashes suppose that its original is withdrawn, and so do other drafts' clashes with it. Two corrections of one amendment clash.
- Once its original is no longer pending, a correction can never be published. Its screen says why, and it stays on the desk until a drafter deletes it.
- Where two drafts apply together, in either order, and neither does alone, each one's screen names the other. No screen suggests publishing a correction that can never be published.
- An amendment's screen lists its corrections that are under way, in the order that they were started, each with its own title, stage and starting date.
- "Being corrected" is also beside the amendment's title in the list, once, and on each "Next changed on" line that names it. It isn't a status, so the list isn't filtered or sorted by it.
- The dialog for withdrawing an amendment names those corrections, and warns that they could then never be published.
- A list's search finds a row by the words that it shows, including its date, its check and its badges. A date is also found as 2027-07-01. Dates sort by the day, and not by their words.
- The rulebook's search ignores case, accents and variation selectors, and treats as the same whatever Unicode's form NFKC does, in what's typed and in the wording. Voicing marks count, so カ doesn't find ガ. A character that stands for several, such as ㎡, is highlighted whole. The editor finds a section's heading in the same way.
- The question before opening the rulebook names, by title and date, each draft that opening would strand, at any stage and in the order that they were started. Those are the drafts dated today or earlier, and the corrections of amendments that have started, but never a correction whose original is withdrawn. The list follows changes, and is only a warning.
