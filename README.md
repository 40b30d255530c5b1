# Building Rules as Amended

This web app keeps a ward's building rulebook. Changes to the rules arrive as dated amendments, whose instructions replace words, insert a section or repeal one. The app applies them in order, and shows the wording in force on any day.

Drafters write the amendments, and legal officers publish, postpone or withdraw them. The app refuses any decision that would break another amendment. Architects choose a date and read the combined text, and they can also search it, follow a section's history and compare two days. Administrators give out the roles.

## An example
You need Stet, and Node 22.15 or later. This command serves the app at http://127.0.0.1:8081, and prints the mail that it would send.

    ADMIN_EMAIL=you@example.com ADMIN_PASSWORD=a-long-password stet run --watch

1. Sign in with that address and password. In **People**, invite a drafter, a legal officer and an architect. Each sets a password by the link in the printed mail, and can then sign in.
2. As the drafter, go to **Drafts** and press **New draft**. Give it the title "Building Rules" and the starting date 1 April 2020, and press **Start drafting**. Press **Paste sections**, paste this, and press **Insert them** and then **Submit**.

   ```
   Section 1 Fee
   The fee is 1,000 yen.

   Section 2 Height
   A house may be 10 m high.
   ```
3. As the legal officer, open that draft from **Drafts**, and press **Publish** and then **Publish it**. It becomes Amendment No. 1.
4. As the drafter, start a draft called "Taller houses", with the starting date 1 July 2027. Press **Add an instruction**, and choose **Replace words**. Enter `2` as the section, `10 m` as the words to replace and `12 m` under **With**. Press **Add** and then **Submit**.
5. As the legal officer, publish that draft too. Then press **Open the rulebook** and **Open it**.
6. As the architect, go to **Rulebook**, and choose a day in **Wording on**.

| Wording on | Section 2 reads | The last line beneath it |
|-|-|-|
| 30 June 2027 | A house may be 10 m high. | Next changed on 1 July 2027, by No. 2 |
| 1 July 2027 | A house may be 12 m high. | Amended by No. 2, 1 July 2027 |

In a real ward, enter all the past amendments before you open the rulebook, since a new one can then start no sooner than tomorrow. Architects can also join by themselves.

## What's proved, and what's only tested
An amendment *stands* if it's published and isn't withdrawn. It's *pending* if it stands, and either hasn't started or is in a rulebook that isn't open yet. A *correction* is a draft that takes a pending amendment's place when it's published. NOTES.md has the rules in full.

`stet prove` proves these things:
- A replacement applies just when its section exists and isn't repealed, its words occur as often as it says without overlapping, and the result is neither blank nor too long. It then changes just those words, and never part of a number or a Latin word as they're defined below.
- An instruction changes no section but its own. A section that's repealed on one day is repealed on every later day, and no two amendments that stand insert the same number.
- After every change, each instruction of each amendment that stands still applies. That means its words match, and not that it still has the effect that was intended. No publishing leaves the amendments over the limit on size.
- Only a legal officer opens the rulebook, or publishes, postpones or withdraws an amendment. Those three decisions are refused for the reasons in NOTES.md and no others, such as that it's too late, that something would break, or that the officer names a revision or a date that's no longer current.
- Only a drafter changes a draft's words, and not while it's submitted. What's published is a submitted draft, word for word, and a correction withdraws its original in the same change. After that an amendment can only be postponed or withdrawn, with a record of who did it.
- A day's rulebook has each section once, with the wording that the amendments that stand make of it, and lists just those that shaped it. Once the rulebook is open, no change alters that for today or an earlier day.
- The server tells drafters and legal officers just which amendments are being corrected. Before the rulebook is opened, it lists just the drafts that opening would make too late to publish.
- Only drafters and legal officers can read a draft. For anyone else, no reply from a query in src/privacy.stet depends on the drafts, or on what's published until the rulebook is open. That file has every query but the list of people.

The proofs trust Stet's store and sorting, the role that sign-in gives a caller, and the server's clock. They don't cover a release that changes what an instruction means, or how long a reply takes. Nor do they say that a call won't panic, or run out of time or memory. The rules about saved data, apart from the limit on size, are also checked before each change is saved. That only an administrator sets someone else's name is checked in that way, and isn't proved.

The rest is only tested, by `stet test --scripts`. That includes the whole page, accounts, pasting, searching, the order of the sections, histories and comparisons. It includes all the advice about a decision, such as a draft's check, its clashes and which amendment is blamed. It's also only tested that a section number has one spelling, that an instruction's size is counted rightly, that a book within the limit can be read, that a crash saves all of a change or none, and that a refused change tells an outsider nothing. The tests compare drawn histories with a plain model, have people act at once, and run the built server on the largest books.

## Known problems
- A correction goes behind the other amendments of its day, since it gets a new number. That can change the wording, even if the correction changes nothing.
- A published instruction can come to change something else, with no warning. If an earlier amendment rewrites "2 m high" as "1 m high, and 2 m from the road", then one that replaces "2 m" still applies.
- Part of a sum or a reference can be replaced, such as 5000万円 in 1億5000万円, "10" in "1/10", or "Section 12" in "Section 12-2".
- A rulebook that's printed during a search looks whole, but has only the sections that were found.
- Searching for "Section 2" doesn't find section 2, though "2" does.
- A correction that can never be published still clashes with other drafts, and a draft can be told to wait for one whose date has passed.
- A very large draft can't be opened, and so can't be deleted. That happens to one of 20 to 30 MB beside 45 MB of amendments, and to every draft once they hold about 110 MB in all.
- Setting the server's clock back lets an officer change a day that architects have already read.

## Where words occur
An instruction's words are matched character for character, in headings and texts alike. They don't occur where they would begin or end inside a number or a Latin word, so "5 m" isn't in "15 m", "1.5 m", "5 mm" or "5 m²". Such a place isn't counted, changed or marked, and makes no overlap, though searching the rulebook does find it.
- A figure is 0 to 9, of either width, or one of 〇一二三四五六七八九十百千万. A number is a run of figures, along with any one of . , ． ， ・ that stands directly between two figures.
- A Latin word is a run of the letters A to Z, in either case and either width, and of ² and ³.

Nothing else joins characters, and no rule can tell every change of sense. So "5" occurs in "5m", and 建築物 in 特殊建築物. New words go in as they're written, even if they join what's beside them, as when deleting the space in "1 5" leaves "15".

**Characters that look alike are different words to an instruction,** even though a search finds them. Text that's copied from a PDF can have ⾼ (U+2FBC) for 高, a variation selector after a kanji, or a voicing mark that's separate from its kana. So copy the words to replace from the section itself, and check that the preview marks every place that you mean.

## Pasting sections
- A line may begin a section if it's the first that isn't blank, or follows a blank line, and starts with "Section" and a section number, with or without a full stop after the number. Ordinary spaces, full-width spaces and tabs all separate these parts, and the line may be indented.
- It does begin one, unless the words after the number start with a small letter, a to z, or end with "。". Those words are the heading, and the lines up to the next section are the text. If either is missing, the whole paste is refused.

No rule can always tell a heading from a sentence. After a blank line, "Section 9 (Sheds) applies too." begins a section, and "Section 5 e-Filing" is kept as text. So the dialog first lists each section by number and heading. It also points out every line that starts with "Section" and a digit but was kept as text, and names the section that holds it. The drafter can still insert. A label that's spelled another way, such as "SECTION 5" or "第5条", becomes part of the section before it, and isn't pointed out.

## Limits
A heading has up to 200 characters, a section's text up to 10,000, and an amendment up to 500 instructions. Starting dates are in the years 1900 to 2199. A paste of more than about 2 MB is refused, and has to be inserted in parts.

**The amendments that stand may come to 16,000,000 characters in all.** Each instruction counts 500, and also its words. Those are an insertion's heading and text, or a replacement's old words, and its new words once for each occurrence. That's room for 500 sections of the greatest length and one rewriting of them all, or for some 25,000 ordinary instructions.

Publishing that would leave more is refused, alone or together, and the drafts stay on the desk. A draft that applies but wouldn't fit is marked "Too large to publish". A correction counts in place of its original, and withdrawing an amendment frees what it took. What's in force can't be withdrawn, so **an open rulebook that reaches the limit needs a release that raises it.** Saved data that's already over the limit still loads, and its amendments can be postponed and withdrawn, but even a smaller correction is refused unless it brings them within the limit.

Give the server at least 1 GB of memory for a book near the limit, since one read may take 512 MB. Withdrawn amendments stay in its memory too. A book of 500 sections of the greatest length is 15 MB, and at that size:
- A browser can take 20 seconds or more to draw the rulebook.
- The list of drafts takes about two seconds if six drafts each name every section, and that grows with the square of their number. It's refused once the drafts hold about 80 MB in all.
- Drafts of up to about 45 MB in all can be published together.

A section's history is refused once many thousands of instructions have changed one long section.

## Putting it online
Stet's pages are experimental, and `stet doc KNOWN.pages` lists their known bugs.

For a hosting service, run `stet release --verify --target x86_64-linux-gnu` and then `stet deploy docker`, which adds a Dockerfile and out/backup. Ship everything in out/, and give it these settings. `stet doc DEPLOY BACKUPS` has the rest.
- HOST=0.0.0.0 serves other machines, and PORT is 8080 by default. HOSTS lists the names that people call it by, separated by commas, such as notes.example.com or a router's nas.lan or nas.fritz.box. The server refuses any other, apart from an address or a local name such as localhost.
- STET_BEHIND_PROXY=https says that a proxy in front of it handles TLS. With no proxy, as on a local network, set it to `none`. Passwords and cookies then travel unencrypted.
- DATA is the folder that it saves in, which has to be on a disk that lasts. After the first start, set DATA_THERE=1, so that it won't start empty if that disk is missing. Back it up with `out/backup --from FOLDER --to NEW_FOLDER`, and never with cp.
- ADMIN_EMAIL and ADMIN_PASSWORD add an admin. Use an address that's yours, since its mail can reset the password. If no admin can sign in, a new address adds another.
- SMTP is the mail relay's HOST:PORT, and SMTP_LOGIN is user:password@HOST if it needs a login. MAIL_FROM is the sender's address, and SITE_URL is where a mail's links lead.

## Reading the code
- share/ has what both the server and the page use. rulebook.stet applies one instruction, and occurrences.stet finds its words.
- src/ is the server, and routes.stet lists the files that the page calls. state.stet has the rules for saved data, and access.stet says who may do what. timeline.stet puts amendments in order. To check a decision, proposals.stet chooses the steps, replay.stet applies them, and conflicts.stet finds what's to blame. rivals.stet compares drafts, and enacting.stet publishes them.
- share/matching_rule.stet, src/meaning.stet and the top of share/rulebook.stet define what the claims mean by the wording on a day. The first two never run, and nor do day_order.stet, privacy.stet or src/proofs/.
- site/src/ is the page, which starts in app.stet.

The page uses Stet's ready-made parts, apart from these:
- It has no tree_view because the sections are a flat list, and no panes because the rulebook scrolls and prints as one page. It has no tabs because each screen has its own address, and no shortcuts because no action is frequent enough.
- Two questions don't use dialog.confirm. The one before opening has a list that follows changes, and the one after Escape has to keep a second Escape from the dialog beneath it.
- A section that's wholly new or repealed is drawn without diff_view, which would label each paragraph.
- Pasted sections and an amendment's corrections are plain lists and not data tables, since they're read in order.
