# The Transfer Credit Book

This web app is a university's shared record of which courses from other colleges count as its own. Each entry is
called a ruling. It says that one outside course, or several together, count as one of the university's home courses.

- **Advisers** propose rulings for their own department. A ruling may add a lab, and may ask for a minimum grade
  or for certain years.
- **The registrar** approves rulings or sends them back, and puts the approved ones in order. Where two need the same
  course, the higher one gets it. A ruling that has become outdated can be ended at a last year, or retired.
- **Visitors** need no account. A visitor ticks the courses that she has taken, and sees what she would receive,
  what's left unused and why, and what one more course would bring. With an account she can save her list.

NOTES.md has the rules in full.

## Trying it

You need Stet, and Node 22.15 or later. This starts the server with an empty book, and with you as its registrar:

    ADMIN_EMAIL=you@example.edu ADMIN_PASSWORD=a-long-password stet run

These steps then make two courses at Harbor College count as one course in calculus.

1. Once it prints "ready", open http://127.0.0.1:8080. Click **Sign in or join**, and sign in with that address
   and password.
2. Click **Catalog**. Add the department `Mathematics` and the college `Harbor College`.
3. Click **Mathematics** and then **Paste several**. Paste this row, and click **Add them**.

       MATH 2, Calculus, 5

4. Go back to **Catalog**, and add these rows to **Harbor College** in the same way.

       HC A, Limits, 3
       HC B, Derivatives, 3

5. Only an adviser can propose a ruling, so you need one. Open the menu at the top right, and click **People** and
   then **Invite someone**. Enter `Mia` and `mia@example.edu`, choose Mathematics as her department, and click **Invite**.
6. Her mail is printed in the terminal. Open its link in a private window, set a password, and sign in as
   `mia@example.edu`.
7. As Mia, click **Rulings** and then **Propose a ruling**. In "Outside courses", type `Limits` and pick it from the
   list, and do the same for `Derivatives`. Choose MATH 2 as the home course, and click **Send to the registrar**.
8. Back in the registrar's window, click **Rulings**, open **HC A + HC B → MATH 2**, and click **Approve**.
9. Sign out from the menu, which makes you a visitor, and tick **HC A**. You have no credits yet, and the page says
   "Take HC B at Harbor College to receive MATH 2."
10. Tick **HC B** too. You would now receive MATH 2, and the top of the result reads:

    | Credits | Courses received | Your courses used |
    |-|-|-|
    | 5 | 1 | 2 of 2 |

The book is saved in the folder data/, so it's still there when you start the server again.

## What's proved

Stet's compiler proves the four rules of SPEC.md, for every book and every list of courses.

1. **An outside course is spent on at most one ruling.**
2. **No home course is awarded twice,** even as a lab.
3. **Advisers can propose rulings only for their own department.** The same goes for revising and withdrawing them.
4. **Visitors' results use approved rulings alone.**

The proofs take the word of Stet's store and sign-in. They end at the server's reply, so they don't cover the page,
and they say nothing of a call that panics. Within those limits, they also cover the following.

**A visitor's result is right** (src/proofs/promises.stet). She's awarded just what the approved rulings give her in
the registrar's order, with her grades and years, and her credits add up. The result says what it assumed of a blank
grade or year. Its unused courses and their reasons, the rulings passed over and the near misses are just those that
NOTES.md describes. A forecast is true for the lowest grade that its ruling accepts, in the first year from this one
that it allows. Unless it has a note about her grade, it's true for every better grade in that year too
(src/proofs/forecasts_come_true.stet).

**The order is the registrar's** (src/book.stet, src/priority.stet and src/decisions.stet). The public book has each
approved ruling once, in that order, and no two share a rank. A ruling is approved with just the courses, lab and
conditions that the registrar's page says it showed. One that's approved or moved lands where it was put, one that's
retired leaves, and the others keep their order. Ending a ruling changes only its last year, so a visitor whose years
are blank or no later than that is awarded the same courses (src/proofs/ending_keeps_awards.stet).

**No change breaks the record** (src/rules.stet). Only a registrar decides on a ruling, changes the order, gives an
adviser a department or sets someone else's name. No ruling names an outside course twice, or a lab from another
department. An approved ruling can only be ended or retired. No ruling is deleted, and its history only grows. A
course that a ruling names stays in the catalog. Only a registrar can correct it, and each such ruling's history then
gains a line with the old and new values. Only its owner can save, read or delete a list.

**A visitor learns no secret** (src/proofs/privacy.stet). Her replies and refusals are the same whatever the
unapproved rulings are, and whatever any ruling's reasons, remarks and history, or anyone else's name. She's refused
every change to the rulings and the catalog. This covers the calls that the file lists, which are all but joining,
signing in and out, passwords and the registrar's managing of accounts.

## What's only tested

The server checks a few rules on every change, and refuses one that breaks them. They're tested, but not proved.
- No two waiting or approved rulings have the same courses and a year in common. It's proved that the check misses
  no such pair.
- No two departments or colleges share a name, and none uses a code twice. The proofs know a course by its id, so
  they wouldn't notice one that's in the catalog twice.
- A ruling's lab isn't its home course.
- Only a registrar changes someone's role, and no invitation stays open once its sender is disabled or demoted.

These are covered by tests alone.
- Everything that the page shows is only tested, including the searches, the download, the registrar's warnings,
  and the grades and years that a link or a saved list keeps. So is the reading of a paste.
- The proofs about changes say what can't happen. That the right people can make each change is only tested, apart
  from moving a ruling. src/clerk_model.tests does that by playing generated histories on the server and on a plain model.
- In a result, the rulings' numbers and the order of the unused courses and of the rulings passed over are only
  tested, as is the summary beside a saved list.
- A decision from an outdated screen is refused. That's proved only for approving a proposal that has changed, and
  is otherwise tested. It's also only tested that a step in a history has the right person and time.
- It's only tested that the calls about accounts keep secrets, that an invitation's sender is saved, and that nobody
  else can tell that a list exists. Nothing checks whether the time that a reply takes gives something away.
- Races, lost replies and crashes are simulated. The scripts in test/ run the built server with a book of 1,500
  rulings, and on data that earlier releases saved.

## Changing it

Start with src/credit.stet, which applies the rulings, and share/conditions.stet, which says what they accept.
src/state.stet has the data, src/rules.stet says how it may change, and src/access.stet says who may do what.
The page is in site/, and share/ has what both sides use. AGENTS.md says where each feature's tests are.

To see each edit at once, run `stet run --watch`, which serves the page at http://127.0.0.1:8081. Set `SMTP=log` and
`SITE_URL=http://127.0.0.1:8081` too, or the links in its mail lead to a blank page.

To check a change, run `stet prove --thorough` and then `stet test --thorough --scripts`, which also needs
Python 3.9 or later.

The page uses Stet's look, data_table, sortable, MultiSelect, dialog, menus, tabs and toasts. The
visitor's picker is plain checkboxes and not MultiSelect, so that she can browse a college's courses
and see her ticks in place. The order is a sortable list and not a data_table, whose rows can't be dragged.

## Putting it online
Stet's pages are experimental, and `stet doc KNOWN.pages` lists their known bugs.

For a hosting service, run `stet release --verify --target x86_64-linux-gnu` and then `stet deploy docker`, which adds a Dockerfile and out/backup. Ship everything in out/, and give it these settings. `stet doc DEPLOY BACKUPS` has the rest.
- HOST=0.0.0.0 serves other machines, and PORT is 8080 by default. HOSTS lists the names that people call it by, separated by commas, such as notes.example.com or a router's nas.lan or nas.fritz.box. The server refuses any other, apart from an address or a local name such as localhost.
- STET_BEHIND_PROXY=https says that a proxy in front of it handles TLS. With no proxy, as on a local network, set it to `none`. Passwords and cookies then travel unencrypted.
- DATA is the folder that it saves in, which has to be on a disk that lasts. After the first start, set DATA_THERE=1, so that it won't start empty if that disk is missing. Back it up with `out/backup --from FOLDER --to NEW_FOLDER`, and never with cp.
- ADMIN_EMAIL and ADMIN_PASSWORD add a registrar. Use an address that's yours, since its mail can reset the password. If no registrar can sign in, a new address adds another.
- SMTP is the mail relay's HOST:PORT, and SMTP_LOGIN is user:password@HOST if it needs a login. MAIL_FROM is the sender's address, and SITE_URL is where a mail's links lead.

## Upgrading

Back up the data before you first start a new release, since an earlier one may not open what it has written. A new
release opens older data, and leaves blank whatever wasn't recorded then. So if an old invitation has no known sender,
it outlasts whoever sent it, and you have to withdraw it or send it again under People. If the new release won't start
because the saved rows break one of its rules, as when two codes or names differ only by a space or a dash, its log
names the rows and nothing is changed. Correct those in the earlier release, and try again.
