# Notes

## Open questions
None.

## Rules that must always hold

### Results
- A visitor's result uses approved rulings alone, in the registrar's order.
- An outside course is spent on at most one ruling, and each one that she ticks is either spent or listed as unused.
- No home course is awarded twice, whether as a ruling's home course or as its lab.
- A ruling applies just when she has taken all of its courses, it accepts the grade and year of each, and no
  ruling that applied before it has spent one of them or awarded its home course, even as a lab.
- Her credits are the sum of those of the courses that she's shown to receive.
- A forecast that has no note about her grade is true for every grade that its ruling accepts.

### Rulings
- What's approved is exactly what was proposed, and what the registrar was looking at.
- An approved ruling can only be ended or retired. Ending it changes nothing but its last year, so a visitor who
  took all her courses in or before that year receives the same as she did.
- No ruling names an outside course twice, and its lab is another course of its home course's department.
- No two rulings that are waiting or approved have the same outside courses, the same home course and a year
  in common, whatever their labs.
- No ruling is ever deleted, and its history only grows.
- The order has just the approved rulings, and no two share a rank. Approving, moving, ending or retiring one
  leaves the others in the order that they had.

### The catalog
- A course that a ruling names is never removed, and never changes without a line in that ruling's history.
- No course moves to another department or college.
- A proposal or a paste keeps every course that was entered, or is refused.

### Who may see and do what
- **Anyone,** with no account, can check their courses, and read the catalog and the approved rulings. They see
  nothing of any other ruling, of any history, or of the staff's names, reasons and remarks.
- **A visitor with an account** can also save lists of her courses. Nobody else can read or change them, not even
  a registrar.
- **An adviser** belongs to one department. Only its current advisers can propose, revise or withdraw a ruling for
  one of its courses, whoever wrote it. They can read every department's rulings. They can add colleges, outside
  courses and their own department's courses, and can correct or remove such a course until a ruling names it.
- **A registrar** keeps the whole catalog, and gives people their roles and departments. Only a registrar can
  approve a ruling, send it back, end it, retire it or change the order. Registrars can demote or disable each other.
- **An invitation** belongs to the registrar who last sent it, even if another changes the invitee's role. If its
  sender is disabled or given another role before it's accepted, it's withdrawn for good, whatever role it offers.
  The invitee leaves People, and the address is free.

## Other rules

### The catalog
- No two departments or colleges share a name, and each uses a course code once. A code is saved in capitals, and
  its spaces and dashes don't make it a different one. Nor do invisible characters, in a code or a name.
- Credits are whole numbers from 0 to 30.
- A department or college can't be removed while it has courses or advisers.
- Up to 500 courses can be pasted at a time, and if one row is wrong, none is added. Each line is one row, so a
  quotation has to close on its line. The first row that can't be read is the one named, and only then is any code
  looked up in the catalog.
- A registrar's correction to a course shows at once in every ruling that names it, approved or not. If it changes
  the code, title or credits, each of those rulings gains one line, "Course corrected", with who, when, the course
  and its college or department as they were then, and each old and new value. That isn't a step, so the ruling
  keeps its status, its place and its time under "Last step". Renaming a college or department adds no line.

### What a ruling says
- A ruling has one to four outside courses, which may be from different colleges, and one home course. It may also
  have a lab, whatever that course's code, and conditions. Those are revised and approved with the rest, and shown
  wherever the ruling is.
- Its conditions are a minimum grade (not P or F), a first year and a last year. Each is optional, and the first
  year can't be after the last. Grades run from A+ down to D−, and there are also P and F. Years run from 1950 to 2100.
- It accepts a course whose grade reaches its minimum and whose year is within its years, ends included. P is
  accepted only where there's no minimum, and F never.
- On one line it reads "CHM 151 → CHEM 101 + CHEM 101L". If it mixes colleges, each outside code is followed by its
  college in brackets, as it also is in the book's "Taken" column and in the download.
- The book and its download join the codes and the titles of the home course and the lab with " + ", and add up
  their credits. The download has the conditions in its last column.
- An approved ruling's id is public, and may tell when it was proposed.

### Proposing and deciding
- While "Outside courses" holds text other than spaces, a proposal or a revision isn't sent. The form keeps
  everything, and the field says "Pick this course from the list, or clear the text."
- Sending back, ending or retiring a ruling takes a reason. A withdrawn or retired ruling is closed for good, but
  the same courses can be proposed again.
- Ending a ruling gives it a last year, or an earlier one than it has, which can't be before its first. It stays
  approved and keeps its place, and its history gains a step, "Ended", with the year and the reason.
- A ruling's "Competing rulings" are those in the book that name any of its courses, labs included.

### The order
- Priority wins, even when another order would give her more credit.
- The registrar is warned when a ruling is outranked for someone who has just its courses. The warning ignores a
  higher ruling whose years don't overlap, or that has the same outside courses and a higher minimum. Any minimum
  is higher than none. Labs don't decide whether it appears, but it names the higher ruling's.
- A newly approved ruling goes last, unless the registrar puts it above one that would outrank it. The box for
  that starts ticked, unless that ruling came to outrank it while their screen was open.
- A ruling that's dragged in a narrowed list passes as few of the hidden rulings as it can.

### A visitor's ticks and result
- She can tick up to 100 courses, give each one grade and one year, and save up to 20 lists. Unticking a course
  forgets its grade and year.
- Her ticks, grades and years are in the page's address, where only the first 100 ticks count, and a grade or a
  year that isn't valid counts as blank. A list keeps only those three, so its result follows the book. A removed
  course drops out of both.
- A blank meets any condition, and the award then says which it assumed, course by course, with the college if the
  ruling mixes them.
- A lab comes with its home course, under the same conditions, and spends no further outside course. It counts in
  her credits, in "Courses received", in a saved list's summary and in a forecast. If a higher ruling has already
  given it, the ruling still applies, and its award says which gave the lab and doesn't show it again. A ruling
  whose home course she already has is passed over, lab and all.
- A ruling that doesn't accept all of its courses isn't listed as passed over.
- An unused course gets the first reason that fits: she failed it, no ruling names it, no ruling accepts it, its
  ruling was passed over, or it counts only together with others. The third gives the number and conditions of each
  ruling that names it.

### Near misses
- A near miss is an approved ruling that she lacks just one course of, unless she already receives its home course,
  even as a lab, or its last year has passed. This year is the server's, in UTC, and a ruling with no last year
  lasts through 2100. She also lacks a ticked course that the ruling doesn't accept, and is told to "Retake" it.
- Those that she has begun, by ticking any of their courses, come first, and each has a forecast. Among them, those
  that would earn their home course lead, with the largest gain at the top.
- A forecast says what taking the course afresh would really bring, including any course that she'd lose. It assumes
  the first year from this one that the ruling allows, and the lowest grade that it accepts: its minimum, or P where
  there's none. If a better grade in that year would complete another approved ruling, even one that would then be
  passed over, it adds "This assumes the lowest grade that the ruling accepts. A better one may give a different
  result."
- Its sentence always names the missing course's college, and gives any conditions of the ruling. It names the lab
  after the home course, unless she already receives that lab or wouldn't get it.
- The near misses that she hasn't begun need one course. They're folded away and kept to the colleges that she has
  ticked from, with a warning that a higher ruling may spend the course, and no forecast.

### Searching
- A search finds a course, or a ruling that names it, by every spelling that the catalog takes for its code, or by
  part of one. That holds on the first screen, in "Outside courses", in the book, on Rulings and Priority, and in a
  college's or department's catalog. A lab's code or title finds its ruling too.
- The search on Rulings leaves out the dates under "Last step".
