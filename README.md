# Building Rules as Amended

A ward's building rulebook, which applies dated amendments in order and shows the wording in force on any day. It's a web app with its own server, written in Stet.

- **Architects** choose a date and read the combined text, with the amendments that shaped each section. They can search it, follow a section's history, and compare two days.
- **Drafters** write instructions to replace words, insert a section or repeal one. Each is tried as it's typed, and a draft shows where it would undermine a published amendment or another draft. They can also start a correction of an amendment that's still pending.
- **Legal officers** publish, return, postpone and withdraw amendments. To publish several drafts as one act, they tick them in the list of drafts. Nothing is accepted that would break an amendment that stands.
- **Administrators** give out the roles, and can demote or disable each other.

An amendment *stands* if it's published and isn't withdrawn. It's *pending* if it stands, and either hasn't started or is in a rulebook that isn't open yet. A correction is *under way* while it's on the desk and its original is pending. Drafters and legal officers then see that original marked "Being corrected", on its screen, in the list and in the rulebook, and the dialog for withdrawing it warns of this. NOTES.md has the rules.

## Starting it
It needs Node 22.15 or later. This serves it at http://127.0.0.1:8081, and prints the mail that it would send.

    ADMIN_EMAIL=you@example.com ADMIN_PASSWORD=a-long-password stet run --watch

1. Sign in, and invite a drafter and a legal officer from People. Architects join by themselves.
2. As the drafter, start a draft with the date that the rules began, paste in their sections, and submit it.
3. As the legal officer, publish it. Enter any past amendments in the same way, and then open the rulebook to architects. The question before opening names any drafts that could then never be published as they are.

## Where words occur
An instruction's words are matched character for character, in headings and texts alike. They don't occur at a place where they would begin or end inside a number or a Latin word, so "5 m" isn't in "15 m", "1.5 m", "5 mm" or "5 m²". Such a place isn't counted, changed or marked, and makes no overlap. Searching the rulebook does find it.
- A figure is 0 to 9, of either width, or one of 〇一二三四五六七八九十百千万. A number is a run of figures, along with any one of . , ． ， ・ that stands directly between two figures.
- A Latin word is a run of the letters A to Z, in either case and either width, and of ² and ³.

Nothing else joins characters, and no rule can tell every change of sense. So "5" occurs in "5m", and 建築物 in 特殊建築物, and a published instruction can still match after an earlier amendment has changed what its words mean. New words go in as they're written, even if they join what's beside them, as when deleting the space in "1 5" leaves "15".

**Characters that look alike are different words to an instruction.** Text that's copied from a PDF can have ⾼ (U+2FBC) for 高, a variation selector after a kanji, or a voicing mark that's separate from its kana. Words that are spelled so aren't counted or changed by an instruction that has the usual spelling, even though searching the rulebook finds them. So copy the words to replace from the section itself, and check that the preview marks every place that you mean.

## Pasting sections
- A line may begin a section if it's the first that isn't blank, or follows a blank line, and starts with "Section" and a section number, with or without a full stop after the number. Ordinary spaces, full-width spaces and tabs all separate these parts, and the line may be indented.
- It does begin one, unless the words after the number start with a small letter, a to z, or end with "。". Those words are the heading, and the lines up to the next section are the text. If either is missing, the whole paste is refused.

No rule can always tell a heading from a sentence. After a blank line, "Section 9 (Sheds) applies too." begins a section, and "Section 5 e-Filing" is kept as text. So before anything is inserted, the dialog lists each section by number and heading. It also points out every line that starts with "Section" and a digit but was kept as text, and names the section that holds it. The drafter can still insert. A label that's spelled another way, such as "SECTION 5" or "第5条", is text, and isn't pointed out.

## What's proved, and what's tested
`stet prove` proves what's listed here. It takes on trust Stet's store and sorting, the role that sign-in gives a caller, and the server's clock. No proof says that a call won't panic, or run out of time or memory. So on a very large book, a decision or a query can fail where this list says that it succeeds, as "How much it holds" describes. src/meaning.stet, share/matching_rule.stet and the top of share/rulebook.stet define what the claims mean by the wording on a day.

**One instruction**
- A replacement applies just when its section is standing, its words occur exactly as often as it says, no two occurrences overlap, and the result is neither blank nor too long. It then changes just those words. "Where words occur" says what counts as an occurrence.
- A replacement takes all of a number or a Latin word, or none of it. That's only as they're defined there, so it can still change part of 1億5000万, 1/10 or 12-2.
- An insertion applies just when the book has no section with its number, standing or repealed, and a repeal just when its section is standing.
- An instruction never changes a repealed section or any but its own, and one that doesn't apply changes nothing. Which reason is given for that is only tested.

**Publishing, postponing and withdrawing**
- After every mutation, including any that's added later, every instruction of every amendment that stands still applies. That means its words still match, and not that it still has the effect that was intended.
- No mutation that publishes, including any that's added later, leaves the amendments that stand over the limit in "How much it holds". How one instruction is counted, and that a book within the limit can be read and compared, are only tested.
- No two amendments that stand insert the same section number. That a number has just one spelling, so that 07 can't stand for 7, is only tested.
- Publishing is accepted just when all of these hold:
  - A legal officer names a submitted draft's current revision.
  - The draft starts after today, or the rulebook isn't open yet.
  - If it's a correction, its original is pending, and the officer names that original's current date.
  - Its own instructions would all apply, and so would those of every amendment that would still stand.
  - The amendments that would then stand are within the limit on their size.
- Publishing together is accepted just when the same is true of two to ten different drafts, no two of which correct one amendment. There only the end result has to apply.
- Postponing a published amendment is accepted just when a legal officer names its current date and a later one, it's pending, and every instruction would apply.
- Withdrawing is accepted just when a legal officer names a pending amendment's current date and gives a reason, and every instruction of the others would apply.
- Those decisions are proved, but the advice about them is only tested: a refusal's words, which amendment is blamed, an officer's previews, and a draft's verdict, clashes and notes on other drafts.
- What's published is a submitted draft, word for word, and that draft is used up. It gets the next number, and records who published it and when. Drafts that are published together are all saved in one change, with consecutive numbers in the order given.
- A correction is saved only in the change that withdraws its original, and each then has the other's number. That a change is saved wholly or not at all, even in a crash, rests on Stet's store, and is tested.
- A published amendment is never removed, and only ever changes by moving to a later date or being withdrawn. A move adds both dates, a reason, the officer and the time to its record. A withdrawal adds a reason or its correction's number, the officer and the time. Each leaves the rest of the record alone, and a withdrawn amendment never changes again.
- Only a legal officer publishes, postpones or withdraws a published amendment, or opens the rulebook, which then stays open. Opening is accepted just when an amendment stands.
- The server warns an officer of just those drafts whose date or original allows them to be published now, and wouldn't once the rulebook was open. That the question shows that list, and follows it, is only tested.

**Drafts**
- Only a drafter changes a draft's words, and not while it's submitted. Only a legal officer moves a submitted draft's date, to a later one and with a reason. A submitted draft is only removed by being published.
- Every change to a draft makes a new revision, and none changes what it corrects. It's only tested that the page names the revision and the originals' dates which it showed, that a drafter's edits are saved, and that a correction starts as a copy of its original.

**Reading**
- A day's rulebook has each section that exists by then, once. Its wording is what the amendments that stand make of it, by date and then in the order of publication. It lists just the amendments that have shaped it, in that order.
- Once the rulebook is open, no mutation changes those sections, wordings or lists for today in Tokyo or an earlier day. That doesn't cover setting the server's clock back, or a release that changes what an instruction means.
- A section that's repealed on one day reads the same on every later day. A repeal that's still pending can be postponed, withdrawn or corrected.
- The server reports an amendment as "Being corrected" just when the reader is a drafter or a legal officer, and a correction of it is under way. That covers the rulebook, the list of amendments and the amendment's screen. Which corrections are listed, and their order and details, are only tested.
- All else that's read is only tested. That includes the order of the sections, the next change to each, the versions, a section's history, comparisons, a draft's previews, and the rest of the list of amendments and of an amendment's screen.

**Privacy**
- Only drafters and legal officers can read a draft.
- For anyone else, no query's reply or refusal depends on the drafts, which include corrections. Until the rulebook is open, none depends on what's published either.
- That covers the queries in src/privacy.stet, which are all of today's but the list of people. A new one has to be added there by hand. The list of people, and what a mutation's refusal gives away, are only tested, by comparing an outsider's replies with the secret and without. Nothing covers how long a reply takes.

The rules about saved data, apart from the limit on size, are also **checked at run time**, before a change is saved. That only an admin sets someone else's name is checked in that way, and isn't proved. Rows that another release saved are checked as the server starts: their numbers, that every instruction applies, and that no section number is used twice.

The rest is **only tested**, by `stet test --scripts`. That includes accounts, and everything on the page. src/model.tests runs drawn publishing, postponing, withdrawing and correcting through the real mutations and queries, and compares each day's rulebook, and the corrections that are under way, with a plain model's. src/blame.tests checks on drawn histories that a decision is blamed for what it breaks. src/escape.tests presses Escape on each field of the desk's dialogs. Other tests cover people acting at once, stale screens, lost replies, crashes and midnight. test/real_size.py runs the built server on 500 sections of nearly the greatest length, over 100 amendments and 20 drafts, then on the costliest draft of each kind, and then corrects the whole book, alone and with nine other drafts. test/large_corrections.py reads such a book while forty corrections of all of it are under way. test/full_book.py and test/costliest_books.py publish until the limit refuses them, in the ways that take most memory to read, and read and compare the result.

Searching is only tested. Drawn words have to be found and marked however they and the search are spelled, and each word of each list has to find just the rows that show it.

Pasting is only tested too. Generated rulebooks have to come back as they were laid out, with the right lines pointed out, and generated scraps of text have to keep every word in order.

## Reading the code
- share/rulebook.stet applies one instruction, and share/occurrences.stet finds its words. The page previews with the same code. share/pasted_sections.stet reads what's pasted, and share/searching.stet finds what a reader searches for.
- In src/, timeline.stet puts amendments in order, conflicts.stet finds what would break and why, rivals.stet compares drafts, book_size.stet measures what would stand, and enacting.stet publishes them, alone or together. state.stet has the rules for saved data, and access.stet says who may do what. routes.stet lists the files that the page calls.
- share/matching_rule.stet, src/meaning.stet, day_order.stet, privacy.stet and src/proofs/ are only for proofs, and never run. The top folder proofs/ has the searches that `stet prove` has saved.
- site/src/ is the page, which starts in app.stet. A dialog that the desk types in is a FormDialog, which asks before Escape discards anything.

The page uses Stet's look, data table, sortable list, diff view, combobox, dialogs, menus, toasts, tooltips and icons. It leaves out tree_view because the sections are a flat list, panes because the rulebook scrolls and prints as one page, tabs because each screen has its own address, and shortcuts because no action is frequent enough to need one. The question before opening the rulebook is a FormDialog and not dialog.confirm, because its list has to follow changes. The question after Escape is an AlertDialog and not dialog.confirm, because a browser would pass a later Escape to the form's dialog too, and so ask again. A section that's wholly new or repealed is drawn without diff_view, which would label each of its paragraphs. The paste dialog has plain lists and no data table, since they're read in the order that was pasted, with nothing to sort or select. An amendment's corrections are a plain list too, since they're read in the order that they were started.

## How much it holds
**The amendments that stand may come to 16,000,000 characters in all.** Each instruction counts 500, and also its words. Those are an insertion's heading and text, or a replacement's old words, and its new words once for each occurrence. That's room for 500 sections of the greatest length and one rewriting of them all, or for some 25,000 ordinary instructions.

Publishing that would leave more is refused, alone or together, and the drafts stay on the desk. A draft that would pass the limit by itself is marked "Too large to publish". A correction counts in place of its original, and withdrawing an amendment frees what it took. What's in force can't be withdrawn, so an open rulebook that reaches the limit needs a release that raises it. Saved data that's already over the limit still loads, and its amendments can be postponed and withdrawn, but even a smaller correction is refused unless it brings them within the limit. Give the server at least 1 GB of memory for a book near the limit, since one read of it may take up to 512 MB.

A heading has up to 200 characters, a section's text up to 10,000, and an amendment up to 500 instructions. Starting dates are in the years 1900 to 2199. A paste of more than about 2 MB is refused, and has to be inserted in parts.

With 500 sections of the greatest length, which is 15 MB, the list of drafts takes about two seconds if six drafts each name every section. That time grows with the square of their number. The list is refused once all the drafts together hold more than about 80 MB, and a draft's own screen at about 110 MB. Drafts of up to about 45 MB in all can be published together, and more than that is refused whole. A withdrawn amendment stays in the server's memory, but isn't replayed. Finding the corrections that are under way copies no instructions, so the rulebook is about as quick to read however large the drafts are.

With 45 MB of amendments standing, a single draft of 30 MB can't be opened, which REVIEWS.md has as a bug. A section's own history is refused once many thousands of instructions have changed one long section.

## Putting it online
Stet's pages are experimental, and `stet doc KNOWN.pages` lists their known bugs.

For a hosting service, run `stet release --verify --target x86_64-linux-gnu` and then `stet deploy docker`, which adds a Dockerfile and out/backup. Ship everything in out/, and give it these settings. `stet doc DEPLOY BACKUPS` has the rest.
- HOST=0.0.0.0 serves other machines, and PORT is 8080 by default. HOSTS lists the names that people call it by, separated by commas, such as notes.example.com or a router's nas.lan or nas.fritz.box. The server refuses any other, apart from an address or a local name such as localhost.
- STET_BEHIND_PROXY=https says that a proxy in front of it handles TLS. With no proxy, as on a local network, set it to `none`. Passwords and cookies then travel unencrypted.
- DATA is the folder that it saves in, which has to be on a disk that lasts. After the first start, set DATA_THERE=1, so that it won't start empty if that disk is missing. Back it up with `out/backup --from FOLDER --to NEW_FOLDER`, and never with cp.
- ADMIN_EMAIL and ADMIN_PASSWORD add an admin. Use an address that's yours, since its mail can reset the password. If no admin can sign in, a new address adds another.
- SMTP is the mail relay's HOST:PORT, and SMTP_LOGIN is user:password@HOST if it needs a login. MAIL_FROM is the sender's address, and SITE_URL is where a mail's links lead.
