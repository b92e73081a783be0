# Earn It Back

A test corrections desk. A teacher enters the points from a paper test and hands it back. Students explain each mistake and solve the question again, and each correction that the teacher accepts restores a share of the lost points, up to a ceiling. SPEC.md is the brief, and NOTES.md has the rules.

## Starting it

    ADMIN_EMAIL=you@example.com ADMIN_PASSWORD='a long password' stet run --watch

Open http://127.0.0.1:8081 and sign in. It needs Node 22.15 or later, and prints its mail instead of sending it. It also starts with no settings, but then nobody is a teacher.

1. **Start a class.** Students create accounts and join with its code. To enter their points before they've joined, import your class list, with columns headed Name and Email. If one joins with another address, change their listed address to that one, and the rows are merged. The admin can teach. Under People, they make other teachers, disable accounts, and hand on the classes of a teacher who is disabled or has been made a student.
2. **Add a test,** with its questions, share and ceiling. Import, type or paste the points, and hand it back. An import goes by address and question number, and shows a preview first. A paste on the sheet goes by row, as the limits below explain, and the sheet asks before it blanks more than one cell that has points.
3. **Review corrections** at the desk, oldest first or by question.
4. **Read the results** by student or by question, and download them for your gradebook.
5. **Remind students** from the results, while the test is open. You're shown who could still gain, and once you confirm, each is emailed their scores, the deadline and a link to their paper. A listed student gets none until they've joined.

### Limits on pasting and importing

A paste on the sheet goes by row. The rows are in order of name, so they move when a student is listed, joins or is removed, or when you rename one on the roster.
- **A paste of points alone isn't checked against the names,** so look at the order first.
- **A paste that covers the Student column** is refused whole unless each cell there is its row's name in the class or its address, ignoring case and surrounding spaces. That goes for a blank cell too, and for a single value that fills a selection. The message gives the first name that differs, and whose row it is.
- **Equal names can't be told apart.** If two students share one, paste their addresses, or use "Import points", which goes by address and question number.

Two stray quotation marks, such as ditto marks, make one cell of everything between them, and the app doesn't guess what was meant.
- **On the sheet,** a paste is refused whole, with the reason, if a cell holds both a line break and a tab, or if a cell of points holds either.
- **In an import,** a cell can't hold both a line break and the text's separator, which is a tab, a comma or a semicolon. So a comment of two lines can be pasted, but in a comma file it can't have a comma too.
- **An import's row that's short of cells** is a problem too, if one of its cells begins or ends with the separator, or if the separator is a tab and a cell holds one.
- **Any other short row is read as it stands.** In a comma file, `"good,drew 5"` is one cell, just as `"Diaz, Cy"` is. If it was meant as two comments, the points after it slip a column.

## What's proved, and what's tested

`stet prove` proves these of the server, and two things of the sheet. The rest of what the page sends and shows is only tested, and so is reading a spreadsheet.

**The arithmetic** (share/scoring.stet)
- A recovered score is the original plus the share of what was lost on accepted questions, rounded down to a whole point, and then held to the exact ceiling. The ceiling isn't rounded, which never costs a student anything. The figures for a paper's "How it adds up" are exact, and come to that score.
- A recovered score is never below the original, and recovery never lifts it over the ceiling. Correcting more, or raising the share or the ceiling, never lowers it.
- A paper has "nothing to gain" exactly when no corrections can raise its score, counting those that are waiting and those that there's still time to send. The reason that's given for that is true.
- Otherwise it has "enough sent" exactly when the waiting corrections would give the best score within reach. One that was sent back isn't waiting.

**Where the scores come from** (src/papers.stet)
- The score that's sent for a paper, a student's first screen, the desk and the results by student is that arithmetic on that student's own saved points and corrections, with each of the test's questions taken once.
- Accepting a correction adds the share of what was lost on that one question, before rounding and the ceiling. It gives the score that the desk worked out, if the paper and the test haven't changed since.
- The correction that's open at the desk comes with its own student, question and attempt.
- A paper has no questions and no score until all its points are entered, and then has them all.

**Every change,** which is checked again before it's saved (src/rules.stet and src/invariants.stet)
- A class changes teacher only when an admin hands on a stranded one, to an enabled teacher or admin whose invitation isn't open, and who isn't one of its students, joined or listed.
- Otherwise only a class's teacher changes it, lists or removes its students, sets its tests, enters points or decides on corrections. Nobody is put in a class by someone else.
- The one exception is that a student who joins takes the listed row with their address. Its points move to them unchanged, and overwrite none.
- Only a listed student's address changes, and only their teacher changes it.
- A student's name in a class begins as the one that they were listed under, or else their account's, and while they're in it, only its teacher changes that name.
- No two questions on a test have the same id, and a class that has tests isn't deleted.
- Nobody has more points than a question is worth.
- Only the student writes their correction, for a question on which they lost points, while the test is open. None is begun after the deadline.
- Whoever sends one is in the class and has all their points entered, and those stay entered.
- What's been sent or decided is never changed or removed, so an accepted correction stays accepted.
- Once a test has a correction, its share and ceiling never go down, its questions keep their worth, and it isn't hidden, moved or deleted.

**Names and accounts**
- The roster, the sheet, the desk, the papers and the results are sent each student's name in that class. A teacher's rename changes no account's name, and no other name in any class.
- Only an admin disables or enables an account. That a teacher can't get around this by withdrawing an invitation is only tested.

**Listed students and imports** (src/listing.stet, src/roster.stet and src/points_import.stet)
- Importing a class list only adds listed students, and changes nothing that was saved. Changing an address changes nothing else.
- Joining with a listed address, or a merge, moves each of that row's points in the class to the same question of the same test, and gives the student the listed name. No other points change, and no correction does. Rows that both have points on a test aren't merged.
- Removing a listed student erases their points in that class, and no others.
- Confirming an import saves each cell that the page sends, in the row with its address and under the question with its number. It only replaces the points that the page says were there. No other points change, and no correction does. That those are the spreadsheet's cells, each with its own row's address, is only tested.
- A heading only ever matches a question with its number, and an exact number wins.

**Reminders** (src/reminders.stet and src/reminder_mail.stet)
- Only a class's teacher is told who would be reminded, or can remind them, and only while the test is handed back and not closed.
- Those named are just the students who have joined, aren't disabled, have all their points entered and can reach a better score than their waiting corrections would give. So a listed student is never one.
- When the teacher confirms some students, a reminder is queued for each who still qualifies, and for nobody else. The count that they're told is of those queued, and not of those delivered. No class, test, points or correction changes.
- Each has the address and name on that student's row, the class, the title, and the scores that are on their paper at that moment. Its best score is above their recovered one. Putting those into the mail, and the deadline into words, is only tested.
- Each mail has one recipient. Before each try at sending it, there's a check that the student is still enabled and in the class, and that the test isn't hidden or deleted. The test may have been closed by then.

**What isn't refused**
- A class is handed on exactly when the rule above allows it, and nothing in any class changes but that one's teacher.
- A correction or a decision is taken exactly when NOTES.md allows it and the screen was up to date. It's saved as it was sent, and no other points or corrections change.
- When a teacher's points are taken, each cell ends up with the last that was entered for it, and no other cell changes.
- Editing a test keeps all the points that still fit it, deleting one leaves other tests' points alone, and removing a student who has joined keeps theirs.
- A student is given their paper exactly while they're in the class and it's handed back. Their first screen lists just the classes that they're in, so a removed or listed student gets neither.

**Privacy** (src/student_work.stet and src/privacy.stet)
- Saved points and corrections are given to nobody but the student and the class's present teacher. Lists and counts of them, such as which corrections are waiting, are only read for that teacher. No other part of the code can reach them directly.
- A listed student's points are given to nobody but that teacher. Nobody else gets a preview of imported points, or learns anything of anyone's work by asking for either kind of preview.
- Other students' points and corrections make no difference to what a student is told by any query about classes, tests, papers, results or the desk, even by a count, an order or a refusal.
- Nor does work in someone else's class make a difference to what a teacher or an admin is told. That isn't proved of the lists for their own classes: their first screen, the desk's list and count, their results, their previews of imports, and who would be reminded.
- Only an admin is given the list of stranded classes, and no other class is on it.
- Joining only puts someone in the class whose code they typed.
- The desk, a student's paper, the points sheet and the results by student have only students who are on the class's roster.

**The sheet** (site/src/blanking.stet and site/src/sheet_paste.stet)
- Entries that blank more than one cell with points are only passed for sending once the teacher has said yes. The compiler checks that just one function sends the sheet's points, and that it's only given entries that were passed. That it sends just those, and the question's wording and count, are only tested.
- The check on a paste never passes points that come with a name, unless that's their row's name or address. That it hears every paste, and is given the rows in the order shown, is only tested. So is that it passes good ones.

**Where the proofs stop**
- Apart from those two, they end at what the server sends. They take Stet's store and sign-in on trust, and each account's role as it's saved. They say nothing of timing, or of a call that panics.
- A query that's added later can't reach the private tables, but needs its own function in src/privacy.stet. Names, classes, rosters and tests aren't private in that way, and nor is the copy of a student's scores in a reminder that's waiting to be sent.
- They cover what this version saves. At its start, the server tests another version's data against src/invariants.stet. It doesn't test that those points fit their questions, since more code would then have to read private rows.

**Checked at run time, but not proved:** the limits on each type, such as that points aren't negative and that a test has 1 to 100 questions, and that its questions' numbers differ. So is that everyone in a class has a name in it, and that no two rows of a roster have the same address. A join checks that the student has no points where their listed row's are going, and saves nothing if they do. That can't happen while a removed student who has points is kept off the list, which is only tested.

**Only tested,** by `stet test --scripts`
- Everything that the page shows, including the wording of its advice and the download.
- That a pointer can reach the middle of each enabled control, on each screen, at six widths from 320 to 1,920 pixels.
- That stray quotes in an import or a paste move nobody's points, within the limits above.
- That points go to the cell that was clicked, even if the questions or the roster change meanwhile, that those which weren't saved are listed, and that unfinished writing is kept until a sign-out, and is then gone from its form. Only Chromium has been tried.
- That a teacher's valid points and edits are taken, that the sheet shows the saved points, that the desk lists everyone it should, the counts there and in the results, and the results by question. src/model.tests compares these with a plain model, on generated steps.
- That addresses, headings and pasted names match ignoring just case and surrounding spaces.
- Reading a spreadsheet, and what a preview says: its problems, what's left out, its counts and the scores that would move. That an import with a problem can't be confirmed, and that a valid import, change of address or merge is taken. src/roster_model.tests compares listing, joining, merging and importing with a plain model.
- That no reply to a change tells a classmate or an admin about someone's work, that a student can't tell who else is in the class, and that classes are otherwise kept apart.
- The order of the students, the names in refusals, and that those who joined under an earlier release keep their names.
- What a reminder's mail says and where it goes, that nobody gets two, that the page confirms just the names that it showed, that it outlasts an outage or a crash, and the refusal when mail isn't set up.
- The rest of accounts, roles and mail, and the ration on calls.
- Calls made at the same moment, lost replies, crashes, a class of 40 with a test of 100 questions, and an import of 200 students' points on such a test.

## Reading the code

Start at share/scoring.stet, and then src/state.stet, src/rules.stet, src/access.stet and src/student_work.stet. Most other files in src/ export what the screens in site/src/ call. In the code, a test is an *exam*, one student's copy of it is a *paper*, and their points on a question are a *mark*.

The page uses Stet's look, data tables, grid, dialogs, toasts, tabs, menus and file button. It leaves out these parts:
- **zoomable, and the rest of uploads.** An import's file is read in the page, so there's no upload to queue. Solutions are typed. A photo can say where a child lives, and this copy of Stet lacks the package that removes that.
- **diff_view.** A revision is judged as a whole, so earlier attempts are shown in full, with their notes.
- **sortable and panes.** Questions stay in the order of the paper, and the desk's two columns have to stack on a phone.
- **shortcuts.** An acceptance is final, so it shouldn't be one stray key away.

## Putting it online
Stet's pages are experimental, and `stet doc KNOWN.pages` lists their known bugs.

For a hosting service, run `stet release --verify --target x86_64-linux-gnu` and then `stet deploy docker`, which adds a Dockerfile and out/backup. Ship everything in out/, and give it these settings. `stet doc DEPLOY BACKUPS` has the rest.
- HOST=0.0.0.0 serves other machines, and PORT is 8080 by default. HOSTS lists the names that people call it by, separated by commas, such as notes.example.com or a router's nas.lan or nas.fritz.box. The server refuses any other, apart from an address or a local name such as localhost.
- STET_BEHIND_PROXY=https says that a proxy in front of it handles TLS. With no proxy, as on a local network, set it to `none`. Passwords and cookies then travel unencrypted.
- DATA is the folder that it saves in, which has to be on a disk that lasts. After the first start, set DATA_THERE=1, so that it won't start empty if that disk is missing. Back it up with `out/backup --from FOLDER --to NEW_FOLDER`, and never with cp.
- ADMIN_EMAIL and ADMIN_PASSWORD add an admin. Use an address that's yours, since its mail can reset the password. If no admin can sign in, a new address adds another.
- SMTP is the mail relay's HOST:PORT, and SMTP_LOGIN is user:password@HOST if it needs a login. MAIL_FROM is the sender's address, and SITE_URL is where a mail's links lead. Without them, nobody can join or be reminded. A reminder that the relay refuses, or that can't reach it for three days, is logged as an error. One can arrive twice if the server is killed as it's sent.

Each account may make 60 calls a second, in bursts of up to 300. Any more get 429 and are told that they're too quick, and the page tries those again by itself. A cell of the sheet costs up to 8 calls, and so does a paste of any size, which allows for typing seven cells a second without a pause. The rate is in src/routes.stet. A call can have up to 2 MB, and the largest import takes less than half of that, not counting any columns that it leaves out.

An admin can demote or disable any teacher or other admin, and then take their classes. Any teacher can see every account's name and address. So give those roles with care.

The first start on data from before students had names in their classes saves those names. Going back to such a release then takes a backup. So does going back to one from before imports.
