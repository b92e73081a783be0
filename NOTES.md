# Notes

## Open questions
- **What is rounded down, and to what?** The final score is, to a whole point. So 30.5 with 1.25 earned back is 31, and a ceiling of 85% on a 50-point test stops at 42. That ceiling is shown as 42.5, and a student with 42 is told that the next whole point is over it. Rounding never takes a score below its original.
- **Is the ceiling a score, or a limit on the points earned back?** It's a score, given as a percentage of the test, since the brief speaks of scores that begin above it.
- **May a student send a correction that would add nothing?** Yes, for practice. They're told first, and the teacher sees that it adds nothing.
- **Can an acceptance be undone?** No. A teacher can still mend the points that they entered.
- **Should students be able to rename themselves?** They can. One can take a classmate's name, and the desk and the results show no address. A new name also moves their row on the sheet, so a paste in the old order gives them someone else's points. The alternative is a name in each class that only its teacher changes.
- **Should a removal keep a student out?** It doesn't, until the teacher changes the code. The alternative is to have the teacher let them back in.
- **May an edit cost a removed student their points?** It does, without a warning, if a question is made worth less than they had on it. If they come back, that cell has to be entered again. The alternative is to refuse the edit.
- **May a teacher bring the deadline forward, or reword a question, once corrections have begun?** Yes, as they may close the test. The alternative is to fix those along with the points.
- **Who takes over the classes of a teacher who leaves?** Nobody. Their students can still send corrections, which no one can review, and no one can download the scores. The alternative is to let an admin hand a class on, which would open it to admins.
- **May any teacher enable an account that an admin disabled?** Yes, if it's a student's, even from another class. The alternative is to keep that for admins.
- **Should calls be rationed?** They aren't. Anyone can create an account and guess thousands of class codes a second, out of 850 billion, and each guess is logged. A hit shows the class's name, its teacher and the names and terms of its handed-back tests. The alternative is `calls_per_tenant_per_second` in src/routes.stet, or accounts by invitation.
- **Are the devices shared?** Drafts stay in the browser's storage after a sign-out, though the page shows them only to their writer. `erase_unsent_at_sign_out` would erase them.
- **Should a start test that saved points fit their questions?** It doesn't, and points that didn't fit would break that paper's screens. No build so far could save any. Testing them would add `State.invariants` to the functions that may read private rows, in src/main.stet.

## Rules that must always hold

### Who may see and do what
- A visitor can only sign in, create an account or reset a password. A new account is a student's.
- A student joins a class with its code. Nobody else can put them in one.
- A student sees only their own scores and corrections, and nothing about their classmates.
- A student sees nothing of a test until it's handed back, and neither its questions nor a score until all their points are entered.
- A student who is removed from a class sees nothing of it. One who is in it can always see a paper that's been handed back.
- Only a teacher can start a class. Only that class's teacher sees its code, its students and their work, sets its tests, enters points and decides on corrections.
- Any teacher can see every account's name and email address, invite a student, and disable or enable a student's account.
- An admin is a teacher who also gives out roles. That doesn't open other teachers' classes to them.

### Scores
- Nobody gets more points on a question than it's worth, or fewer than none.
- An accepted correction earns back the test's share of the points lost on that question. Any other correction earns nothing.
- Each question earns points back once, so no two questions on a test have the same id.
- A student and their teacher see the same score, on every screen.
- Rounding down happens only on the total.
- Recovery stops at the ceiling.
- Recovery never lowers a score, even one that began above the ceiling.
- A student is told that more corrections would add nothing exactly when that's true, and the reason that they're given is true. A correction that it's too late to send isn't counted on, there, at the desk or in the results.

### Corrections
- Only the student writes their correction, and only for a question on which they lost points.
- Whoever sends a correction is in the class and has all their points entered. Those points stay entered.
- Nobody can change or remove what a student has sent, or what the teacher answered.
- A correction is only sent back with a note.
- An accepted correction stays accepted.
- No correction is begun after the deadline, and none is sent while the test is closed.
- Once a test has a correction, its share and ceiling can only go up, its questions keep their points, and it can't be hidden, moved to another class or deleted.

## Other rules
- A test has 1 to 100 questions, each worth 1 to 1,000 whole points. A student's points may have two decimal places.
- A correction that was sent back can be revised after the deadline, until the teacher closes the test. One that's waiting can't be edited.
- The teacher can decide on waiting corrections after the deadline, and after closing.
- Points that are refused, or that can't reach the server, are listed under the sheet to try again or discard. A reload forgets them.
- The teacher can mend a student's points at any time, and the recovered score follows.
- Removing a question removes the points entered for it. A question can't be made worth less than a student in the class has on it.
- A student who is removed from a class drops out of its results and the review desk. Their work comes back if they join again, which the old code allows until the teacher changes it.
- A test with no corrections can be hidden again, or deleted with its points. A deadline can't be set in the past.
- Averages count only the papers whose points are all entered. The others are blank in the download.
- Anyone can change their own name, so the roster and the points sheet also show each student's confirmed address.
- An unfinished correction, note or test is kept on its writer's device, for their account, until it's sent or discarded.
- A class can be deleted only while it has no tests.
- A teacher who is made a student loses their classes until they're a teacher again.
