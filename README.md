# The Transfer Credit Book

A university's shared record of which outside courses count as its own, including several that count
only together.

- **Visitors** tick what they've taken, with no account, and may give each course's grade and year. They
  see what they'd receive, what's unused and why, and what one more course would bring. With an account they
  can save their lists.
- **Advisers** propose rulings for their department, with any lab, minimum grade and years, and revise those
  that are sent back.
- **The registrar** approves, sends back, ends or retires rulings, and drags them into order, with a
  warning wherever a higher ruling takes a lower one's courses.

Staff can paste courses from a spreadsheet, up to 500 at a time. Each line is one course, so a title that runs over
two lines is refused, even in quotation marks.

## Starting it

    ADMIN_EMAIL=you@example.edu ADMIN_PASSWORD=a-long-password stet run --watch

That needs Node 22.15 or later. Open http://127.0.0.1:8081 and sign in, as the registrar. The first
screen then leads you to fill the catalog and invite the advisers, whose mail is printed in the
terminal. With no settings the server still starts, but it has no registrar. Registrars can demote or
disable each other, which withdraws that person's open invitations.

To check a change, run `stet prove --thorough` and `stet test --thorough --scripts`, which also needs
Python 3.9 or later.

## What's proved

The proofs take the word of Stet's store and sign-in. They end at the server's reply, so they don't cover
the page, and they say nothing of a call that panics.

**A visitor's result,** as the server sends it. src/promises.stet says these in terms of the saved rows.
- No outside course is spent twice, and no home course is awarded twice, even as a lab.
- No award spends a course with a grade or a year that its ruling doesn't accept.
- Each ruling in it is approved, and shows just the courses and conditions that were saved in it, with the
  courses as the catalog has them.
- A ruling is awarded just when she has ticked all of its courses, it accepts each of them, and no award above
  it in the registrar's order has spent one of them or given its home course, even as a lab.
- She receives just the awards' home courses and labs, once each, and her total is the sum of their credits.
- Where she left a spent course's grade or year blank, the result says which conditions it assumed, and no others.
- The unused courses are just the ticked outside ones that no award spends, each with the right reason. They
  never complete a ruling whose home course she lacks, though she may go without that ruling's lab.
- Each ruling that she has completed and isn't awarded is listed once, with a higher award that blocked it.
- The near misses are just those that NOTES.md describes. Those that she has begun come best first. Each of them
  names the course that she lacks, and says what she'd gain and lose by taking it in the first year, from this one,
  that its ruling allows, with the lowest grade that it accepts. That's its minimum, or P where there's none.
- A forecast is marked as depending on her grade just when a better one, in that course and year, would complete
  another approved ruling. One that isn't marked holds for every grade that its ruling accepts
  (src/forecasts.stet). No forecast covers any other year.
- In a book with no labs, the same rulings block each other as before there were any, and she receives just the
  awards' home courses and their credits.
- The public book has every approved ruling once, in the registrar's order, numbered from 1.

The rulings' numbers in a result, the order of the unused courses and of the rulings passed over, the
summary beside a saved list, and that a link or a list keeps her grades and years are only tested.

**Ending a ruling** (src/ending.stet).
- It gives an approved ruling a last year, or an earlier one. Its courses, its other conditions, the other
  rulings and the order stay as they were.
- A visitor whose years are all blank, or no later than that one, is then awarded the same courses and labs by
  the same rulings.

**The order** (src/priority.stet, src/decisions.stet and src/rules.stet).
- It has just the approved rulings, and no two share a rank. No change can break that, and the server won't
  start on data that does, as from a bad backup.
- A moved or newly approved ruling lands just above the one that was named, or else last, and a retired one
  leaves. No other comes or goes, and the others keep their order.
- A move is accepted just when a registrar puts an approved ruling last, or above another that's in the order.
- A ruling is approved with just the courses, lab and conditions that the registrar's page says it showed. That
  the approval is refused if one of those courses has since been corrected is only tested.

**Every change to the saved data** (src/rules.stet). These say what can't happen. That the right people can
make each change is only tested, apart from a move.
- Only an adviser of the home course's department proposes, revises or withdraws a ruling.
- Only a registrar approves, sends back, ends or retires one, changes the order, gives an adviser a department,
  or sets someone else's name. Only a registrar is recorded as an invitation's sender, and can't record another.
- An approved ruling can only be ended or retired, and an ending adds a line with the year and a reason. No
  ruling is deleted, and its history only grows. That a step's line has the right person and time isn't proved.
- No ruling names an outside course twice, and a ruling's lab is a course of its home course's department.
- A course that a ruling names, even as its lab, stays in the catalog, and only a registrar can correct it.
- When such a course's code, title or credits change, each ruling that names it gains just one line, with the old
  and new values, the user and the time. No ruling's courses, status or place change, and no history gains a
  correction that wasn't made. Renaming a college or department adds no line. How staff are shown the lines is
  only tested.
- Only its owner can save, read or delete a list. That nobody else can tell that it exists is only tested.

**What a visitor can learn,** with an account or without (src/privacy.stet).
- Her replies and refusals are the same whatever the unapproved rulings are, and whatever any ruling's
  reasons, remarks and history, or anyone else's name.
- She's refused every change to the rulings and the catalog.
- Proposing, revising, withdrawing or sending back a ruling changes nothing in the public book or catalog,
  and nor does the reason that's given for ending or retiring one.

That covers the exports that the file lists, which today are all but joining, signing in and out, passwords,
and the registrar's managing of accounts. Those, and any new export until it's listed, are only tested, by
playing a scene with and without a secret. Nothing checks how long a reply takes. An approved ruling's id is
public, and tells when it was proposed.

## What's checked at run time

The store refuses a change that would give two waiting or approved rulings the same courses and a year in
common, whatever their labs, and won't start on such rows. It's proved that this check misses no such pair.
That rulings for different years are let through is only tested. A proposal whose lab is its home course is
refused as it's read.

The store also refuses to give two departments or colleges one name, or two of a provider's courses one code.
Stet's accounts refuse a change of role from anyone but a registrar. src/rules.stet refuses to let a registrar
be disabled or demoted while an invitation of theirs is left open. These are tested, and aren't proved. That an
invitation's sender is saved at all is only tested.

## What's only tested

All that the page shows, the registrar's warnings about outranked rulings, the other refusals of a decision
from an outdated screen, and what happens in races, lost replies and crashes.
- src/access.tests has the lower roles try every route that isn't for them.
- src/routes.tests plays generated histories, in which four people try each step, on the server and on a
  plain model.
- src/invitations.tests does the same for inviting, accepting, demoting and disabling, and tries every link
  that was ever mailed.
- src/unpicked_text.tests draws what an adviser does in "Outside courses", and src/course_sheet.tests draws pastes,
  to check that each course that's entered is kept, or else that nothing is saved.
- src/searching.tests draws two spellings of a code, and has each search find one by the other. It also checks
  that a list's search for a letter or a digit finds only rows that show it.
- share/spelling.tests tries each character of Unicode's first plane in a code and a name. The proofs know
  a course by its id, so they wouldn't notice one that's in the catalog twice.
- test/large_book.py checks 100 ticked courses against 1,500 rulings on the built server, half of which have a
  lab. It also corrects a course that 500 rulings name, gives a course a ruling for every year, pastes the
  longest sheet, and disables a registrar who has 500 open invitations.
- test/old_data.py starts the built server on data that was saved before rulings had conditions, and before
  they had labs.

## The code

Start with src/credit.stet, which applies the rulings, and share/conditions.stet, which says what they accept.
src/state.stet has the data, src/rules.stet says how it may change, and src/access.stet says who may do what.
The page is in site/, and share/ has what both sides use. NOTES.md has the rules and the open questions.

The page uses Stet's look, data_table, sortable, MultiSelect, dialog, menus, tabs and toasts. The
visitor's picker is plain checkboxes and not MultiSelect, so that she can browse a college's courses
and see her ticks in place. The order is a sortable list and not a data_table, whose rows can't be dragged.

## Putting it online
Stet's pages are experimental, and `stet doc KNOWN.pages` lists their known bugs.

For a hosting service, run `stet release --verify --target x86_64-linux-gnu` and then `stet deploy docker`, which adds a Dockerfile and out/backup. Ship everything in out/, and give it these settings. `stet doc DEPLOY BACKUPS` has the rest.
- HOST=0.0.0.0 serves other machines, and PORT is 8080 by default. HOSTS lists the names that people call it by, separated by commas, such as notes.example.com or a router's nas.lan or nas.fritz.box. The server refuses any other, apart from an address or a local name such as localhost.
- STET_BEHIND_PROXY=https says that a proxy in front of it handles TLS. With no proxy, as on a local network, set it to `none`. Passwords and cookies then travel unencrypted.
- DATA is the folder that it saves in, which has to be on a disk that lasts. After the first start, set DATA_THERE=1, so that it won't start empty if that disk is missing. Back it up with `out/backup --from FOLDER --to NEW_FOLDER`, and never with cp.
- ADMIN_EMAIL and ADMIN_PASSWORD add a registrar. Use an address that's yours, since its mail can reset the password. If no registrar can sign in, a new address adds another.
- SMTP is the mail relay's HOST:PORT, and SMTP_LOGIN is user:password@HOST if it needs a login. MAIL_FROM is the sender's address, and SITE_URL is where a mail's links lead.

If a new release won't start because two saved codes or names are the same but for a space, a dash or an invisible character, its log names the rows and nothing is changed. Correct or remove one of each pair in the earlier release.

An invitation that was sent before the app began to save senders has no known sender, so it stays as it is, whoever is disabled or demoted. To end one, withdraw it under People. Inviting that address again gives it a sender.

Back up the data before the first start of the release that saves senders and corrections. It opens older data, but an earlier release won't open what it has written. Corrections that were made before it have no line in any history.

Back up again before the first start of the release that has grades and years. Older rulings then have no conditions, and older links and lists give the results that they did. Don't count on going back without that backup, since an earlier release won't open data that has a condition, an ending or a saved grade or year.

Do the same before the first start of the release that has labs. Older rulings then have no lab, and an earlier release won't open data that has one.
