# The Transfer Credit Book

A university's shared record of which outside courses count as its own, including several that count
only together.

- **Visitors** tick what they've taken, with no account. They see what they'd receive, what's unused
  and why, and what one more course would bring. With an account they can save their lists.
- **Advisers** propose rulings for their department, and revise those that are sent back.
- **The registrar** approves, sends back or retires rulings, and drags them into order, with a
  warning wherever a higher ruling takes a lower one's courses.

## Starting it

    ADMIN_EMAIL=you@example.edu ADMIN_PASSWORD=a-long-password stet run --watch

That needs Node 22.15 or later. Open http://127.0.0.1:8081 and sign in, as the registrar. The first
screen then leads you to fill the catalog and invite the advisers, whose mail is printed in the
terminal. With no settings the server still starts, but it has no registrar. Registrars can demote or
disable each other.

To check a change, run `stet prove --thorough` and `stet test --thorough --scripts`, which also needs
Python 3.9 or later.

## What's proved

Of the reply that a visitor gets (src/evaluation.stet):
- No outside course is spent twice, and no home course is awarded twice.
- Each award comes from an approved ruling, all of whose courses she has ticked.

Of the parts that work it out (src/credit.stet and src/access.stet). Joining them up is only tested.
- The book has every ruling that's approved and ranked, in order of rank.
- A ruling applies just when she has its courses and no ruling that applied before it competes with it.
- A course is unused just when no applied ruling spends it, and a ruling's missing course is found
  just when she lacks exactly one.

Of every change to the saved data (src/rules.stet). These would also hold if every change were refused,
so that the right people can act is only tested.
- Only an adviser of the home course's department proposes, revises or withdraws a ruling.
- Only a registrar approves, sends back or retires one, changes the order, or assigns departments.
- An approved ruling can only be retired. No ruling is deleted, and its history only grows.
- A course that a ruling names stays in the catalog, and only a registrar can correct it.
- Only its owner saves or deletes a list, and only one function can read a list, for its owner.

The proofs take the word of Stet's store and sign-in. That the ranked rulings are just the approved ones
is checked at every change, and isn't proved.

## What's only tested

All that the page shows, the credit totals, which near misses are listed and what they'd bring, the
reasons and warnings, and where a moved ruling lands. So are the refusal of a decision from an outdated
screen, that visitors can't see unapproved rulings, and what happens in races, lost replies and crashes.
test/large_book.py checks 100 ticked courses against 1,500 rulings on the built server.

## The code

Start with src/credit.stet, which applies the rulings. src/state.stet has the data, src/rules.stet says
how it may change, and src/access.stet says who may do what. The page is in site/, and share/ has what
both sides use. NOTES.md has the rules and the open questions.

The page uses Stet's look, data_table, sortable, MultiSelect, dialog, menus, tabs and toasts. The
visitor's picker is plain checkboxes and not MultiSelect, so that she can browse a college's courses
and see her ticks in place. The order is a sortable list and not a data_table, whose rows can't be dragged.

## Putting it online
Stet's pages are experimental, and `stet doc KNOWN.pages` lists their known bugs.

For a hosting service, run `stet release --verify --target x86_64-linux-gnu` and then `stet deploy docker`, which adds a Dockerfile and out/backup. Ship everything in out/, and give it these settings. `stet doc DEPLOY BACKUPS` has the rest.
- HOST=0.0.0.0 serves other machines, and PORT is 8080 by default. HOSTS lists the names that people call it by, separated by commas, such as notes.example.com or a router's nas.lan or nas.fritz.box. The server refuses any other, apart from an address or a local name such as localhost.
- STET_BEHIND_PROXY=https says that a proxy in front of it handles TLS. With no proxy, as on a local network, set it to `none`. Passwords and cookies then travel unencrypted.
- DATA is the folder that it saves in, which has to be on a disk that lasts. After the first start, set DATA_THERE=1, so that it won't start empty if that disk is missing. Back it up with `out/backup --from FOLDER --to NEW_FOLDER`, and never with cp.
- ADMIN_EMAIL and ADMIN_PASSWORD add a registrar. Use an address that's yours, since its mail can reset the password. If no registrar can sign in, a new address adds another.
- SMTP is the mail relay's HOST:PORT, and SMTP_LOGIN is user:password@HOST if it needs a login. MAIL_FROM is the sender's address, and SITE_URL is where a mail's links lead.
