# Reviews

## 2027-01-08, at c67a20e

Two bugs were found. Both put points in the wrong place.

**What was tried.** The built server was run with a mail relay on the same machine, and its page in Chromium.
- Both imports, with odd quotes, separators, encodings, numbers and addresses.
- Typing and pasting on the sheet, also while students join and questions change.
- Old drafts, a double click on Accept, deadlines at a change of clocks, and the download.
- Reminders, with odd titles, time zones, refused recipients, and an outage with a restart.
- Calls by a visitor and by a classmate, a teacher's invitations, repeats, callers at once, and kills.
- 30 tests of 200 students by 100 questions. No call that was timed took over 0.4 s, and pasting a whole sheet took 2 s.

### Bugs

**1. Two ditto marks in pasted cells give one student another's points.**

Ann, Bo and Cy have joined, and a test's questions are worth 5, 10, 10 and 15. Paste this into "Import points", with tabs between the cells, and confirm. Bo's and Cy's comments are each one `"`, for "the same as above".

    Email	Comment	1	2	3	4
    ann@example.com	late	5	7	5	6
    bo@example.com	"	5	10	6	15
    cy@example.com	"	1	2	3	4

- *The right answer:* Bo has 36 and Cy has 10, or else the import has a problem and can't be confirmed. NOTES.md says that imported points go only to the row with that address.
- *What it did:* it saved Cy's 1, 2, 3 and 4 as Bo's, and nothing for Cy. Once the test was handed back, Bo's paper had 10 out of 40. The preview had no problem and left out no row. The only signs were "No row for: Cy", and Bo's "No score → 10".
- *A class list goes wrong too.* Under the headings Name, Section and Email, the rows `Ed`, `"`, `ed@example.com` and `Fi`, `"`, `fi@example.com` listed one student: Ed, with Fi's address. Nothing said that a row was lost. With the marks in the last column, every second student who had one was dropped.
- *So does a paste on the sheet.* The rows `1 2`, `" 3` and `" 4`, pasted at Ann's first question, gave Bo 3 and 4, and Cy nothing. It said "Changed 4 cells". A `"` isn't points, so the paste should be refused, as one with `abs` is.

**2. Points that are being typed go to the next question, if an earlier one is removed meanwhile.**

This takes two browsers, so it should be rare. On that test's empty sheet, type 4 in Ann's question 2, and don't press Enter yet. As the same teacher elsewhere, remove question 1 and save. Then press Enter on the sheet.

- *The right answer:* Ann has 4 on question 2, or the entry is refused. It was typed there, and that question is still on the test.
- *What it did:* it saved the 4 on question 3, left question 2 blank, and said "Saved". When Ann already had 7 and 5 on those two, a 9 typed for question 2 was refused, but was offered to try again as "Ann, question 3: 9".

### For the owner to decide

Each of these was seen. They look deliberate, or README.md or NOTES.md allows them, but they could hurt someone.

- **A paste on the sheet ignores the names in it.** The rows `Cy 1 2 3 4` and `Ann 5 7 5 6`, pasted at Ann's name, gave Cy's points to Ann and Ann's to Bo. It said only "Changed 8 cells. 2 cells can't be edited." On a test that's handed back, students can see such points at once. Should a paste whose names differ from the rows' be refused?
- **A removed student can come back under any name.** Cy, whom the teacher had named "Cy Young", renamed his account "Aaron" and rejoined with the old code. That put him first on the roster, and moved down the rows above his old place, which a paste goes by.
- **A reminder that's held up is still sent after the test is closed.** It arrived five minutes after the closing, and said "You can still earn points back", with a best score of 31 that was out of reach.
- **A reminder that the relay refuses counts as sent.** With one of six addresses refused for good, the teacher was told that six were reminded.
- **A merge forgets the listed address.** After Gus's school row was merged with his home account, an import of points left out his school address, and said so. Importing the class list again listed him a second time, so later points would go to a row that he can't see.
- **Removing a question erases its points with no confirmation,** even after the test is handed back. The only warning is a line at the top of Settings.
- **An extra cell is only a problem if it isn't blank,** though NOTES.md makes no such exception. Under `Email,1,2`, the row `ann@example.com,3,5,` is read as 3 and 5, though it may mean 3,5 and a blank.
- **Letters that only look alike can match in an address.** An account for `ſam@example.com`, with a long s, was sent its code at that spelling, and then took the row listed as `sam@example.com`. That matters only if a school's mail treats those as two mailboxes.

## 2027-01-08, at 74e46f6

This second review looked where the one above didn't, and found one more bug. The code hasn't changed, so the two above are still open.

**What was tried.** The built server was run, and its page in Chromium, with mouse, key and touch input.
- 17 screens and dialogs at seven widths from 320 to 1,920 pixels, checking whether anything covers a control.
- The test's forms: adding and removing questions, reloads, edits from two browsers, and half-typed or distant deadlines.
- The sheet: blank rows in a paste, sorting, copying and clearing blocks, and an entry that's held up or cut off.
- Choosing an import's file again, and previewing again after a refusal.
- A shared device, two desks at once, nine tabs, a session that ends, and a restart with pages open.
- Used and outdated password links, an invited address that signs up, and a new ADMIN_EMAIL.
- A data file that's cut short, damaged or missing, and two servers on one folder. The server warned, refused to start or waited.
- A desk of 2,000 corrections, which opened in about 1 s, and typing on a sheet of 200 by 100, at 0.15 s a cell.

Backups, a deployed release and other browsers weren't tried.

### Bugs

**1. On a laptop or a desktop, "New test" hides its Remove buttons and its topic boxes.**

As a teacher, in a window that's 896 pixels wide or more, press "New test". It begins with five questions. Try to make a test of four, and to give question 1 a topic.

- *The right answer:* each question has a topic box and a Remove button that can be seen and clicked, as it does under Settings, and on this screen at 895 pixels or less. NOTES.md allows a test of 1 to 100 questions.
- *What it did:* the questions' card was about 150 pixels wide, with half the window empty. All five Remove buttons were hidden under the "Earning points back" card, and a click where the fifth is removed nothing. Each topic box was almost wholly under its Points box, so clicking its middle and typing `Factor` made the points `Factor10`. Those two columns' headings overlapped. It was the same at 900, 1,024, 1,366 and 1,920 pixels.
- Every teacher at a computer meets this on each new test. They can get around it with the keyboard, or by creating the test and then mending it under Settings.

### For the owner to decide

Each of these was seen. No rule forbids them, but they could hurt someone.

- **Two keys erase a whole sheet, with no confirmation or undo.** On a test that was handed back and had no corrections yet, Ctrl+A and then Delete cleared everyone's points. It said "Changed 12 cells". Ctrl+Z did nothing, and Ann's paper had no score. Should clearing many cells be confirmed?
- **A test can be handed back after its deadline, with no warning.** The confirmation said that each student "can start correcting". Ann was then told that the deadline had passed, and couldn't correct anything.
- **Handing back ignores unsaved settings, which can then be too late to save.** With the share changed from 50 to 30 under Settings, but not saved, "Hand back to students" offered 50% while the form still showed 30. Its confirmation didn't mention the change. Once Ann had sent a correction, 30 was refused, since a share can only go up.
