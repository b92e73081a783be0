# Notes

## Open questions
- **May a stranded class be handed to a teacher who is one of its students?** No, though the ticket says any enabled teacher, since they'd see their classmates' work and could accept their own corrections. The refusal tells the admin that they're in the class. The alternative is to remove them from it as it's handed on.

## Rules that must always hold

### Who may see and do what
- A visitor can only sign in, create an account or reset a password. A new account is a student's.
- A student joins a class with its code. Nobody else can put them in one.
- A student sees only their own scores and corrections, and nothing about their classmates.
- A student sees nothing of a test until it's handed back, and neither its questions nor a score until all their points are entered.
- A student who is removed from a class sees nothing of it. One who is in it can always see a paper that's been handed back.
- Only a teacher can start a class. Only that class's present teacher sees its code, its students and their work, sets its tests, enters points and decides on corrections.
- While a student is in a class, only its teacher can change their name in it.
- A class changes teacher only when an admin hands on a stranded one, which is one whose teacher is disabled or has been made a student. Its code, students, tests, points and corrections go with it unchanged.
- A class is only handed to an enabled teacher or admin whose invitation isn't still open. Nobody is both its teacher and one of its students.
- Any teacher can see every account's name and email address, and invite a student.
- An admin is a teacher who also gives out roles. Only an admin disables or enables an account.
- Being an admin doesn't open other teachers' classes. The list of stranded ones has only each class's name and its teacher's.

### Scores
- Nobody gets more points on a question than it's worth, or fewer than none.
- An accepted correction earns back the test's share of the points lost on that question. Any other correction earns nothing.
- Each question earns points back once, so no two questions on a test have the same id.
- A student and their teacher see the same score, on every screen.
- Only the total is rounded down, to a whole point.
- Recovery then stops at the exact ceiling, which is a score, given as a percentage of the test. No score is lower than it would be if the ceiling were rounded down too.
- Recovery never lowers a score, even one that began above the ceiling.
- A student is told that more corrections would add nothing exactly when that's true, and the reason that they're given is true. A correction that it's too late to send isn't counted on, there, at the desk or in the results.

### Corrections
- Only the student writes their correction, and only for a question on which they lost points.
- Whoever sends a correction is in the class and has all their points entered. Those points stay entered.
- Nobody can change or remove what a student has sent, or what the teacher answered.
- A correction is only sent back with a note.
- An accepted correction stays accepted.
- No correction is begun after the deadline, and none is sent while the test is closed.
- Once a test has a correction, its share and ceiling can only go up, its questions keep their points, and it can't be hidden, moved to another class or deleted.

## Other rules
- A test has 1 to 100 questions, each worth 1 to 1,000 whole points. A student's points may have two decimal places.
- A correction that would add nothing can still be sent, for practice.
- A teacher may bring a deadline forward, or reword a question, after corrections have begun.
- A correction that was sent back can be revised after the deadline, until the teacher closes the test. One that's waiting can't be edited.
- The teacher can decide on waiting corrections after the deadline, and after closing.
- Points that are refused, or that can't reach the server, are listed under the sheet to try again or discard. A reload forgets them.
- The teacher can mend a student's points at any time, and the recovered score follows.
- Removing a question removes the points entered for it. A question can't be made worth less than a student in the class has on it.
- A student who is removed from a class drops out of its results and the review desk. Their work comes back if they join again, which the old code allows until the teacher changes it. A mark of theirs that no longer fits its question has to be entered again.
- A test with no corrections can be hidden again, or deleted with its points. A deadline can't be set in the past.
- Averages count only the papers whose points are all entered. The others are blank in the download.
- A student's name in a class is their account's name when they join or rejoin, until its teacher changes it on the roster. That class's screens, messages and download all use it. Anyone can rename their own account.
- Students are listed by name, and equal names by address. The roster, the points sheet, the results and the desk's open correction also show each student's confirmed address.
- An unfinished correction, note or test is kept on its writer's device, for their account, until it's sent or discarded, or they sign out. The page says so wherever it signs someone out. A session that expires may erase it too.
- Only an admin can withdraw the invitation of someone who is disabled, since a new invitation would enable them.
- A class can be deleted only while it has no tests.
- A teacher who is disabled or made a student loses their classes. If they're restored, they get back those that haven't been handed on.
- Each account's calls are rationed, at a rate that fast typing and the largest paste never meet.
