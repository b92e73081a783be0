# Notes

## Rules that must always hold

### Who may see and do what
- A visitor can only sign in, create an account or reset a password. A new account is a student's.
- A student joins a class with its code. Nobody else can put them in one. Listing a student sends no mail, makes no account and puts nobody in the class.
- A listed student's points are seen only by the class's teacher, until the account with that row's address has joined.
- A student sees only their own scores and corrections, and nothing about their classmates.
- A student sees nothing of a test until it's handed back, and neither its questions nor a score until all their points are entered.
- A student who is removed from a class sees nothing of it. One who is in it can always see a paper that's been handed back.
- Only a teacher can start a class. Only that class's present teacher sees its code, its students and their work, lists students, sets its tests, enters or imports points, decides on corrections, and sends reminders or sees who would get one.
- While a student is in a class, only its teacher can change their name in it.
- A class changes teacher only when an admin hands on a stranded one, which is one whose teacher is disabled or has been made a student. Its code, students, listed students, tests, points and corrections go with it unchanged.
- A class is only handed to an enabled teacher or admin whose invitation isn't still open. Nobody is both its teacher and one of its students, joined or listed.
- Any teacher can see every account's name and email address, and invite a student.
- An admin is a teacher who also gives out roles. Only an admin disables or enables an account.
- Being an admin doesn't open other teachers' classes. The list of stranded ones has only each class's name and its teacher's.

### Rosters and points
- No two rows of a roster have the same address, ignoring case and surrounding spaces. Only a listed student's address can change.
- Joining or merging never loses, doubles or overwrites anyone's points or corrections.
- Points that a teacher types, pastes or imports are saved for the student and the question that they were given to, or not at all. In an import, that's the row with that address and the question with that number.
- An import saves nothing until it's confirmed, or while it has a problem. Then it's all saved, or none is.
- The sheet never blanks several cells at once without asking.
- Nobody gets more points on a question than it's worth, or fewer than none.

### Scores
- An accepted correction earns back the test's share of the points lost on that question. Any other correction earns nothing.
- Each question earns points back once, so no two questions on a test have the same id.
- Only the total is rounded down, to a whole point. Recovery then stops at the exact ceiling, which is a score, given as a percentage of the test.
- Recovery never lowers a score, even one that began above the ceiling.
- A student and their teacher see the same score, on every screen. A reminder has the figures that were on the student's paper when the teacher confirmed it, and changes no points, corrections or scores.
- A student is told that more corrections would add nothing exactly when that's true, and the reason that they're given is true. A correction that it's too late to send isn't counted on, there, at the desk or in the results.

### Corrections
- Only the student writes their correction, and only for a question on which they lost points.
- Whoever sends a correction is in the class and has all their points entered. Those points stay entered.
- Nobody can change or remove what a student has sent, or what the teacher answered, so an accepted correction stays accepted.
- A correction is only sent back with a note.
- No correction is begun after the deadline, and none is sent while the test is closed.
- Once a test has a correction, its share and ceiling can only go up, its questions keep their points, and it can't be hidden, moved to another class or deleted.

### Screens
- At any width from 320 to 1,920 pixels, no control is hidden under another part of its screen.

## Other rules

### Accounts and classes
- Only an admin can withdraw the invitation of someone who is disabled, since a new invitation would enable them.
- A teacher who is disabled or made a student loses their classes. If they're restored, they get back those that haven't been handed on.
- A class can be deleted only while it has no tests.
- A student's name in a class is the one that they're listed under, or else their account's name when they join or rejoin, until its teacher changes it on the roster. That class's screens, messages and download all use it. Anyone can rename their own account.
- Students are listed by name, and equal names by address. The roster, the points sheet, the results and the desk's open correction also show each student's address, which is confirmed once they've joined.
- A student who is removed from a class drops out of its results and the review desk. Their work comes back if they join again, which the old code allows until the teacher changes it. A mark of theirs that no longer fits its question has to be entered again.
- An unfinished correction, note or test is kept on its writer's device, for their account, until it's sent or discarded, or they sign out. The page says so wherever it signs someone out. A session that expires may erase it too.

### Listed students
- They're on the roster, the sheet and the results, marked "Not joined yet", and are renamed, marked, counted and downloaded like anyone else.
- The account with that confirmed address takes the row by joining, with its name and all its points.
- Ignoring case goes by Unicode's rules, so a long s (ſ) in an address matches a plain s.
- A listed address can't be changed to another listed one, the teacher's own, or that of a removed student who has points in the class.
- Changing it to a joined student's merges the rows, once the teacher confirms. The row keeps the listed name, and both rows' points. That's refused if both have any points on the same test.
- A merge forgets the listed address, so importing the list again adds that student a second time.
- Removing a listed student erases their points, after a warning.

### Tests and results
- A test has 1 to 100 questions, each worth 1 to 1,000 whole points. A student's points may have two decimal places.
- Removing a question removes the points entered for it. A question can't be made worth less than a student on the roster has on it, joined or listed.
- A deadline can't be set in the past. A teacher may bring one forward, or reword a question, after corrections have begun.
- Handing back doesn't warn of a passed deadline or of unsaved settings.
- A test with no corrections can be hidden again, or deleted with its points.
- Averages count only the papers whose points are all entered. The others are blank in the download.
- In the results, a student who began at or above the ceiling, has lost points and has sent no correction has "Nothing to gain".

### Sending and deciding on corrections
- A correction that would add nothing can still be sent, for practice.
- A correction that was sent back can be revised after the deadline, until the teacher closes the test. One that's waiting can't be edited.
- The teacher can decide on waiting corrections after the deadline, and after closing.

### The sheet
- The teacher can mend a student's points at any time, and the recovered score follows.
- Points that are refused, or that can't reach the server, are listed under the sheet to try again or discard. A reload forgets them.
- If a clearing, a paste or "Try again" would blank more than one cell that has points, the question says how many. Cancelling changes nothing, including the rest of that paste.
- The cursor, and what's being typed, stay with their student and question when the rows or the questions change. If that student or question goes, the teacher is told, and no more keys are taken until they choose a cell.

### Imports
- An import is pasted cells or a CSV file in UTF-8, with a row of headings and up to 200 more. Empty rows are skipped, but count in a row's number, as in a spreadsheet. A row may leave off its last cells.
- Headings and addresses match ignoring case and surrounding spaces, in any order. The preview names the rows and columns that are left out, and gives every problem with its row's number.
- A missing, malformed or repeated address is a problem, even in a row that would be left out. So is a needed heading that's missing or repeated.
- A cell past the last heading is a problem unless it's blank, since its row may have slipped a column.
- A problem with stray quotes is given in the row where the cell begins, and the preview shows nothing else of that row.
- What's confirmed is what was previewed. A row that was left out stays out, even if its student has joined since. What's pasted for an import isn't kept on the device.
- A class list adds only the addresses that aren't on the roster. The teacher's own is left out, and so is a removed student who has points in the class. Only a new student's name has to be valid.
- A test's points need Email, and a column headed by a question's number, with or without a Q. An exact number wins, and then one in the same case. Two columns for one question are a problem, and so is a heading that fits two questions equally.
- Points can be imported at any stage of a test, and that changes no correction. A row whose address isn't on the roster is left out, and a blank cell leaves what's saved. Points that the sheet would refuse are a problem.
- The points' preview counts new, changed and unchanged cells. It shows each changed cell and each recovered score that would move or appear, and names the students who have no row.
- The points are refused if, since the preview, a cell that isn't blank in the import has changed, its address has left the roster, or its question has been removed or renumbered.

### Reminders
- A test's results have "Remind students" while it's handed back and not closed. It can be used any number of times.
- It's for those who have joined, and could raise their score by sending or revising a correction, beyond what their waiting ones would give. A paper that isn't all entered gets none, and nor does a disabled account.
- The teacher is shown their names and addresses, and confirms. Anyone who no longer qualifies is skipped, and nobody is added. The teacher is told how many were reminded, or that the site can't send email if its mail isn't set up.
- Each gets one plain email at their row's address, with the subject "Corrections for" and the test's title. It has their name in the class, the class, their original and recovered scores, what the test is out of, the best score within reach and a link to their paper.
- It gives a deadline that's ahead in the time zone of the teacher's device, which it names, or in UTC if that isn't known. After the deadline, it says that they can only revise what was sent back.
- A reminder counts once it's confirmed. If the mail relay is down, it's tried for three days as it was written, even if the test has been closed, and the teacher isn't told of one that never arrives. It's dropped if by then the student has been removed or disabled, or the test hidden or deleted.
