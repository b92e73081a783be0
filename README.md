# Earn It Back

A test corrections desk. A teacher enters the points from a paper test and hands it back. Students explain each mistake and solve the question again, and each correction that the teacher accepts restores a share of the lost points, up to a ceiling. SPEC.md is the brief, and NOTES.md has the rules.

## Starting it

    ADMIN_EMAIL=you@example.com ADMIN_PASSWORD='a long password' stet run --watch

Open http://127.0.0.1:8081 and sign in. It needs Node 22.15 or later, and prints its mail instead of sending it. It also starts with no settings, but then nobody is a teacher.

1. **Start a class.** Students create accounts and join with its code. The admin can teach, and makes other teachers under People.
2. **Add a test,** with its questions, share and ceiling. Type or paste the points, and hand it back.
3. **Review corrections** at the desk, oldest first or by question.
4. **Read the results** by student or by question, and download them for your gradebook.

## What's proved, and what's tested

Proved by `stet prove`, about the arithmetic in share/scoring.stet:
- A recovered score is the original plus the share of what was lost on accepted questions, each counted once, held to the ceiling, and only then rounded down.
- It's never below the original, and recovery never lifts it over the ceiling. Correcting more, or raising the share or the ceiling, never lowers it.
- A paper counts as having nothing to gain exactly when correcting every question wouldn't raise its score.

Proved of every mutation, and checked again before each change is saved (src/rules.stet):
- Only a class's teacher changes it, removes its students, sets its tests, enters points or decides on corrections. Nobody is put in a class by someone else.
- Only the student writes their correction, for a question on which they lost points, while the test is open. None is begun after the deadline.
- What's been sent or decided is never changed or removed, so an accepted correction stays accepted.
- Once a test has a correction, its share and ceiling never go down, its questions keep their worth, and it isn't hidden or deleted.

Proved about privacy: a query can only read saved points and corrections through two functions in src/access.stet, and those give them to nobody but the student and the class's teacher.

Checked before each change is saved, but not proved: nobody has more points than a question is worth, and a correction is only sent back with a note.

Only tested, by `stet test --scripts`:
- Gathering a student's marks and corrections for that arithmetic, and everything that the page shows, including its advice and the download.
- That no count, list or refusal tells a classmate or an admin about someone's work, that classes are kept apart, and that joining one takes its code.
- Screens that are out of date, calls made at the same moment, lost replies, crashes, and a class of 40 with a test of 100 questions.

## Reading the code

Start at share/scoring.stet, and then src/state.stet, src/rules.stet and src/access.stet. The other files in src/ export what the screens in site/src/ call. In the code, a test is an *exam*, one student's copy of it is a *paper*, and their points on a question are a *mark*.

The page uses Stet's look, data tables, grid, dialogs, toasts, tabs and menus. It leaves out these parts:
- **uploads and zoomable.** Solutions are typed. A photo can say where a child lives, and this copy of Stet lacks the package that removes that.
- **diff_view.** A revision is judged as a whole, so earlier attempts are shown in full, with their notes.
- **sortable and panes.** Questions stay in the order of the paper, and the desk's two columns have to stack on a phone.
- **shortcuts.** An acceptance is final, so it shouldn't be one stray key away.

## Putting it online
Stet's pages are experimental, and `stet doc KNOWN.pages` lists their known bugs.

For a hosting service, run `stet release --verify --target x86_64-linux-gnu` and then `stet deploy docker`, which adds a Dockerfile and out/backup. Ship everything in out/, and give it these settings. `stet doc DEPLOY BACKUPS` has the rest.
- HOST=0.0.0.0 serves other machines, and PORT is 8080 by default. HOSTS lists the names that people call it by, separated by commas, such as notes.example.com or a router's nas.lan or nas.fritz.box. The server refuses any other, apart from an address or a local name such as localhost.
- STET_BEHIND_PROXY=https says that a proxy in front of it handles TLS. With no proxy, as on a local network, set it to `none`. Passwords and cookies then travel unencrypted.
- DATA is the folder that it saves in, which has to be on a disk that lasts. After the first start, set DATA_THERE=1, so that it won't start empty if that disk is missing. Back it up with `out/backup --from FOLDER --to NEW_FOLDER`, and never with cp.
- ADMIN_EMAIL and ADMIN_PASSWORD add an admin. Use an address that's yours, since its mail can reset the password. If no admin can sign in, a new address adds another.
- SMTP is the mail relay's HOST:PORT, and SMTP_LOGIN is user:password@HOST if it needs a login. MAIL_FROM is the sender's address, and SITE_URL is where a mail's links lead.

Any admin can demote or disable any other, and any teacher can see every account's name and address, so give those roles with care.
