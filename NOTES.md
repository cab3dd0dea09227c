# Notes

## Open questions
- **Should raising an invitee's role make the invitation yours?** Today it stays with whoever last sent it.
  So if Rae invites an address as a visitor and Ann makes that invitee a registrar, disabling Ann leaves
  the link working, and it makes a registrar. People shows the role, and a registrar can withdraw it.

## Rules that must always hold
Results
- An outside course is spent on at most one ruling.
- No home course is awarded twice.
- A visitor's result uses approved rulings alone, in the registrar's order.
- A ruling applies just when she has taken all of its courses, and no ruling that applied before it
  has spent one of them or awarded its home course.
- Each outside course that she ticks is either spent or listed as unused.

Rulings
- Only an adviser of the home course's department can propose, revise or withdraw a ruling.
- Only a registrar can approve a ruling, send it back, retire it or change the order.
- What's approved is exactly what was proposed, and what the registrar was looking at.
- An approved ruling is never edited. It can only be retired.
- No ruling names an outside course twice.
- No two rulings that are waiting or approved have the same courses.
- No ruling is ever deleted, and its history only grows.
- A course that a ruling names never changes without a line in that ruling's history.
- The order has just the approved rulings, and no two share a rank.
- Approving, moving or retiring a ruling leaves the others in the order that they had.

Who may see and do what
- **Anyone,** with no account, can check their courses, and read the catalog and the approved
  rulings. They see nothing of any other ruling, of any history, or of the staff's names, reasons and
  remarks.
- **A visitor with an account** can also save lists of her courses. Nobody else can read or change
  them, not even a registrar.
- **An adviser** belongs to one department, and can read every department's rulings. They can add
  colleges, outside courses and their own department's courses, and can correct or remove such a
  course until a ruling names it.
- **A registrar** keeps the whole catalog, and gives people their roles and departments.
- Nobody can accept an invitation whose sender has since been disabled or stopped being a registrar.
- A course that a ruling names is never removed, and no course moves to another department or college.

## Other rules
- A ruling has one to four outside courses, which may be from different colleges, and one home course.
- Credits are whole numbers from 0 to 30. A result's total counts the home courses' credits.
- Priority wins, even when another order would give her more credit. The registrar is warned when a ruling
  is outranked for someone who has just its courses.
- A newly approved ruling goes last, unless the registrar puts it above one that would outrank it.
  The box for that starts ticked, unless that ruling came to outrank it while their screen was open.
- A ruling that's dragged in a narrowed list passes as few of the hidden rulings as it can.
- Sending back or retiring a ruling takes a reason. A withdrawn or retired ruling is closed for good,
  but the same courses can be proposed again.
- The registrar doesn't propose rulings.
- An approved ruling's id is public, and may tell when it was proposed.
- Any of a department's current advisers can revise or withdraw its proposals, whoever wrote them.
- A registrar's correction to a course shows at once in every ruling that names it, approved or not.
  If it changes the code, title or credits, each of those rulings gains one line, "Course corrected", with
  who, when, the course and each old and new value. The line names the course and its college or department
  as they were then. Renaming a college or department adds none.
- A correction isn't a step, so a ruling keeps its status, its place and its time under "Last step".
- A near miss is an approved ruling that she lacks just one course of, unless she already receives its home
  course. The result leads with those that she has begun. One-course rulings are folded away and kept to the
  colleges that she has ticked from, with a warning that a higher ruling may spend the course, and no forecast.
- A near miss that she has begun says what taking the course would really bring, including any course
  that she'd lose. Those that would earn their home course come first, with the largest gain at the top.
- A near miss's sentence always names the missing course's college. Wherever a ruling that mixes colleges
  is written on one line, each outside code is followed by its college in brackets. That includes the book's
  "Taken" column, on the screen and in its download.
- A visitor can tick up to 100 courses, and save up to 20 lists. Her ticks are in the page's address,
  where only the first 100 count. A list keeps only the ticks, so its result follows the book. A
  removed course drops out of both.
- No two departments or colleges share a name, and each uses a course code once. A code is saved in
  capitals, and its spaces and dashes don't make it a different one. Nor do invisible characters, in
  a code or a name.
- Up to 500 courses can be pasted at a time, and if one row is wrong, none is added.
- A department or college can't be removed while it has courses or advisers.
- An invitation belongs to the registrar who last sent it. When they're disabled or given another role,
  each that nobody has accepted is withdrawn for good, whatever role it offers. The invitee leaves People,
  and the address is free. Those who have accepted stay as they are.
