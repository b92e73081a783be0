# Earn It Back

Earn It Back is a web app where students recover points that they lost on a paper test. The teacher enters each student's points and hands the test back. A student then explains a mistake and solves that question again. Each correction that the teacher accepts restores a share of the lost points, up to a ceiling.

SPEC.md is the owner's brief, and NOTES.md has the detailed rules.

## Try it

You need Stet, and Node 22.15 or later. Run this in the project's folder, and leave the terminal open:

    ADMIN_EMAIL=tess@example.com ADMIN_PASSWORD='a long password' stet run --watch

That makes Tess an admin, who can also teach. The server saves its data in the folder data/, and prints its mail in the terminal instead of sending it. Wait until it prints `Open http://127.0.0.1:8081`.

1. **Tess starts a class.** Open that address, and sign in as tess@example.com with `a long password`. Enter Algebra as the class name, and press "Start a class". The next screen shows the class code.
2. **Ann creates an account.** Open the same address in a private window, so that Tess stays signed in. Press "Create an account", enter ann@example.com, Ann and `another long password`, and press "Join".
3. **Ann finds her mailed code in the terminal.** It's on the second of these lines, though yours will be a different code. Enter it under "Code", and press "Join" again.

       mail: not sent, to "ann@example.com": "Your code to join"
       mail:   89wz-p29i-89gq

4. **Ann joins the class.** Enter the class code from step 1, and press "Join a class".
5. **Tess adds a test.** In her window, press "New test", name it Quadratics, and press "Create test". It has five questions of 10 points each, and restores 50% of lost points, up to a score of 85%.
6. **Tess enters the points.** Click Ann's cell under Q1, and type 10, 10, 4, 8 and 6, with Tab between them and Enter at the end. The total is 38. Press "Hand back to students", and then "Hand it back".
7. **Ann corrects a question.** In her window, open Quadratics and press "Correct question 3". Choose a kind of mistake, fill in both boxes, and press "Send to your teacher".
8. **Tess accepts it.** Open "Review desk", and press "Accept".

Ann's paper now shows an original score of 38 and a recovered score of **41 out of 50**, since she has earned back half of the 6 points that she lost on question 3.

## With a whole class

- **You can enter points before students have joined.** Import your class list, with columns headed Name and Email. If a student then joins with another address, change their listed address to that one, and the two rows are merged.
- **Points can come from a spreadsheet.** Paste them on the sheet, or press "Import points", which shows a preview first.
- **The results** can be read by student or by question, and downloaded for your gradebook. From there you can also email a reminder to the students who could still gain.
- **An admin manages accounts under People.** They make other teachers, disable accounts, and hand on the classes of a teacher who is disabled or has been made a student.

### Limits on pasting and importing

A paste on the sheet goes by row. The rows are in order of name, so they move when a student is listed, joins or is removed, or when you rename one on the roster.
- **A paste of points alone isn't checked against the names,** so look at the order first.
- **A paste that covers the Student column** is refused whole unless each cell there is its row's name in the class or its address, ignoring case and surrounding spaces. That goes for a blank cell too, and for a single value that fills a selection. The message gives the first name that differs, and whose row it is.
- **Equal names can't be told apart.** If two students share one, paste their addresses, or use "Import points", which goes by address and question number.

Two stray quotation marks, such as ditto marks, make one cell of everything between them, and the app doesn't guess what was meant.
- **On the sheet,** a paste is refused whole, with the reason, if a cell holds both a line break and a tab, or if a cell of points holds either.
- **In an import,** a cell can't hold both a line break and the text's separator, which is a tab, a comma or a semicolon. So a comment of two lines can be pasted, but in a comma file it can't have a comma too.
- **An import's row that's short of cells** is a problem too, if one of its cells begins or ends with the separator, or if the separator is a tab and a cell holds one.
- **Any other short row is read as it stands.** In a comma file, `"good,drew 5"` is one cell, just as `"Diaz, Cy"` is. If it was meant as two comments, the points after it slip a column.

## What's proved, and what's tested

`stet prove --thorough` checks the proofs, and `stet test --thorough --scripts` runs the tests.

**These are proved of the server:**
- **Scores follow the brief.** Each accepted question counts once, only the total is rounded down, and recovery stops at the ceiling and never lowers a score. That's the score that is sent for a paper, a student's first screen, the desk and the results by student. A paper has "nothing to gain" exactly when no correction could still raise it.
- **No change breaks the rules in src/rules.stet or src/invariants.stet.** They say who may change classes, rosters, tests and points, who may send or decide on a correction and when, and that what was sent or decided stays as it is. They're also checked before every save.
- **Work is saved where the page says.** When typed or imported points are taken, they go to the cells that the page named, and no others change. Joining or merging moves a listed student's points unchanged. A correction or a decision that's allowed is taken, unless its screen was out of date.
- **Saved points and corrections are given only to that student and the class's present teacher.** Classmates' work makes no difference to what a student is told when they ask about classes, tests, papers or results.
- **A reminder is only queued for a student whom the teacher confirmed, and who could still gain.** It has the scores on that student's own paper.

**Two things are proved of the sheet.** Entries that blank several cells are only passed for sending after a yes. The check on a paste never passes points that come with a name, unless that's their row's name or address. It's only tested that the sheet then sends just what was passed, and that the check hears every paste and is given the rows as they're shown.

The proofs take Stet's store and sign-in on trust. They say nothing of timing, of a call that panics, or of data that another version saved. A query that's added later needs its own proof in src/privacy.stet.

**Some things are checked on every call, and not proved.** They include limits such as a test's 100 questions, that a roster's addresses differ, and that a join overwrites no points.

**The rest is only tested,** including these:
- Everything else that the page shows and sends is tested, and only in Chromium or a simulated browser.
- Reading a spreadsheet is tested, and so is what a preview says. So is that valid points, imports and edits are taken.
- The counts in the results and at the desk, and the results by question, are compared with a plain model.
- It's tested that the replies to changes give away nobody's work, and that one class's work stays out of another's lists and results.
- The wording and delivery of mail are tested, and so are accounts and roles.
- Calls at the same moment, lost replies, crashes, and an import of 200 students by 100 questions are tested.

## Reading the code

Start at share/scoring.stet, and then src/state.stet, src/rules.stet, src/access.stet and src/student_work.stet. Most other files in src/ export what the screens in site/src/ call. The largest screen is the points sheet, whose parts are connected in site/src/score_sheet.stet. In the code, a test is an *exam*, one student's copy of it is a *paper*, and their points on a question are a *mark*.

The page uses Stet's look, data tables, grid, dialogs, toasts, tabs, menus and file button. It leaves out these parts:
- **zoomable, and the rest of uploads.** An import's file is read in the page, so there's no upload to queue. Solutions are typed. A photo can say where a child lives, and this copy of Stet lacks the package that removes that.
- **diff_view.** A revision is judged as a whole, so earlier attempts are shown in full, with their notes.
- **sortable and panes.** Questions stay in the order of the paper, and the desk's two columns have to stack on a phone.
- **shortcuts.** An acceptance is final, so it shouldn't be one stray key away.

## Putting it online

Stet's support for web pages is still experimental.

For a hosting service, run `stet release --verify --target x86_64-linux-gnu` and then `stet deploy docker`, which adds a Dockerfile and out/backup. Ship everything in out/, and give it these settings.
- HOST=0.0.0.0 serves other machines, and PORT is 8080 by default. HOSTS lists the names that people call it by, separated by commas, such as notes.example.com or a router's nas.lan or nas.fritz.box. The server refuses any other, apart from an address or a local name such as localhost.
- STET_BEHIND_PROXY=https says that a proxy in front of it handles TLS. With no proxy, as on a local network, set it to `none`. Passwords and cookies then travel unencrypted.
- DATA is the folder that it saves in, which has to be on a disk that lasts. After the first start, set DATA_THERE=1, so that it won't start empty if that disk is missing. Back it up with `out/backup --from FOLDER --to NEW_FOLDER`, and never with cp.
- ADMIN_EMAIL and ADMIN_PASSWORD add an admin. Use an address that's yours, since its mail can reset the password. If no admin can sign in, a new address adds another.
- SMTP is the mail relay's HOST:PORT, and SMTP_LOGIN is user:password@HOST if it needs a login. MAIL_FROM is the sender's address, and SITE_URL is where a mail's links lead. Without them, nobody can join or be reminded. A reminder that the relay refuses, or that can't reach it for three days, is logged as an error. One can arrive twice if the server is killed as it's sent.

Each account may make 60 calls a second, in bursts of up to 300. Any more get 429 and are told that they're too quick, and the page tries those again by itself. A cell of the sheet costs up to 8 calls, and so does a paste of any size, which allows for typing seven cells a second without a pause. The rate is in src/routes.stet. A call can have up to 2 MB, and the largest import takes less than half of that, not counting any columns that it leaves out.

An admin can demote or disable any teacher or other admin, and then take their classes. Any teacher can see every account's name and address. So give those roles with care.

The first start on data from before students had names in their classes saves those names. Going back to such a release then takes a backup. So does going back to one from before imports.
