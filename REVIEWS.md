# Reviews

## 2027-01-08, at d5ab744

Two small bugs. I found no wrong award, total or permission, and no panic.

### Bugs
1. **A paste can lose a row and give another its credits, with no error.** Under "Paste several", paste
   these rows with tabs between the cells. Two of the titles are ditto marks.

       BIO 101     Biology   3
       BIO 101L    "         1
       BIO 102     "         4

   - Right: three courses, or a refusal that names a row. NOTES.md says that if one row is wrong, none is added.
   - Seen: "Added 2 courses." BIO 102 is missing, and BIO 101L has the title "1 BIO 102" and 4 credits.
   - The titles `"Hamlet` and `Pipe 2"`, in neighboring rows, merge in the same way.
2. **A code that's copied from a PDF or a web page isn't found.** With MAT 140 in the catalog, search the first
   screen for it with a no-break space (U+00A0), an en dash (U+2013) or a no-break hyphen (U+2011) for its space.
   - Right: MAT 140, as for "MAT-140". NOTES.md says that spaces and dashes don't make a code a different one.
   - Seen: "No course matches. If yours isn't listed, ask its department's adviser here to look at it."
   - A code that was saved as "BIO–200", with an en dash, isn't found by "BIO200" either. The adviser's
     "Outside courses" field misses such codes too.

### For the owner to decide
NOTES.md allows these, or doesn't rule them out, but each could hurt someone.
1. **Should a forecast assume the best grade?** It leaves the grade blank, which meets every minimum, so it can be
   false for a grade that its own sentence allows. MATH 1 has 3 credits here, and MATH 2 has 5.
   - The book is A + B → MATH 2 (A or better), B → MATH 1, and C + B → MATH 2. With A and C ticked she reads
     "Take B to receive MATH 2", +5 credits, with no condition. If she then earns a B, she gets only MATH 1.
   - The book is A + B → MATH 2 (B or better), and A + B → MATH 1 (C or better). With A ticked she reads "Even
     with B (C or better), a higher ruling would spend one of these courses first", +5 credits. With a C, none
     does, and she gets MATH 1.
2. **Should she lose a lab by ticking another course?** The book is CHM 152 → CHEM 101, and then
   CHM 151 → CHEM 101 + CHEM 101L. CHM 151 alone gives 4 credits. Both give 3, with CHM 151 unused, and the
   registrar gets no warning.
3. **Should a blank year meet an ended ruling?** One that ended with 2020 still gives its credit in 2027, with
   only "Assumes …: until 2020" below it.
4. **Should renaming a college leave a line?** It changes what each of its approved rulings says, and no history
   shows it.
5. **Should a disabled registrar's invitees be pointed out?** One who has already accepted her own invitation at
   a spare address is still a registrar there, and People doesn't say who invited whom.
6. **Should the book's filter for a college include the rulings that mix colleges?** "Hill College" leaves out
   a ruling from Hill and Harbor, which has a choice of its own, "Hill College and Harbor College".

### What I tried
- On the built server: 1,000 random transcripts against a model of my own, with labs, grades and years, each also
  as a saved list. 60 rounds of racing proposals, and of an approval against a withdrawal and a revision.
  Strangers, lower roles, a demotion, a disabling, restarts, and odd names, codes, ids and pasted rows.
- 30,000 rulings and 30,000 outside courses, on the server and in Chromium. The slowest call that I timed was the
  priority list, at 2 s, and its search took half a second a key. A check of 100 courses took 0.14 s.
- In scenes: reloads, Back, damaged links, mistyped years, going offline, a lost reply, two people revising at
  once, a change under an open dialog, the download, a phone's width, and 400 random steps for each role.

## 2027-01-08, a second review, at 3934934

Three small bugs, all on the page. I found no wrong award, total or permission, no lost data and no panic. The code
hasn't changed since the review above, and I didn't repeat its cases.

### Bugs
1. **Enter on a mistyped course sends an easier ruling to the registrar.** On "Propose a ruling", choose the home
   course MATH 104. In "Outside courses" type "MAT 141" and press Enter, which picks it. Then type "MAT 1422", a
   slip for MAT 142, and press Enter again.
   - Right: nothing is sent, or the field says that its text isn't a course. She's still choosing the pair, and
     Enter is the key that picked its first half.
   - Seen: "MAT 141 → MATH 104" is saved and Waiting, so one course counts where she meant two. The typed code is
     dropped with no message. The ruling's screen opens, so she may notice and revise it.
   - Typing the second code correctly and clicking "Send to the registrar", without picking it, does the same.
2. **The book's search misses a code that's typed without its space, or with a hyphen.** With MAT 140 → MATH 101
   approved, search The book for "MAT140" or "MAT-140".
   - Right: that ruling. NOTES.md says that spaces and dashes don't make a code a different one, and the first
     screen finds the course by both.
   - Seen: "No results", so a visitor may think that no ruling covers her course.
   - "MAT140" also finds nothing on Rulings, on Priority or in the college's catalog. Bug 2 above is about other
     characters, in the two fields where these spellings do work.
3. **Searching Rulings for "MATH 202" lists every mathematics ruling.** In 2027, approve five rulings, one each
   for MATH 101, 102, 103, 104 and 202, and search the Approved tab for "MATH 202".
   - Right: the one for MATH 202, just as "MATH 101" finds only its own.
   - Seen: all five, though four of them show no "202" anywhere in their rows.

### For the owner to decide
1. **Should "Put it above" start ticked when that would outrank another ruling?** The book is A → MATH 1 (until
   2020), and then A + B → MATH 2 (B or better, from 2021), and has no warning. A + B → MATH 3 (C or better) is
   waiting. Its screen warns only of ruling 1, and Approve puts it above both. Two A grades from 2024 then give
   MATH 3 (4 credits) in place of MATH 2 (5). The warning for that comes only afterward.
2. **Should a printed result show her grades and years?** They're only in the picker, which isn't printed. An
   adviser who's handed the page can't tell which grade an award rests on, or which one ruled a course out.
3. **Should "St. Mary's College" and "St. Mary’s College" be one name?** Both can be added, though they differ only
   in a curly apostrophe, and the searches treat them alike. A ruling for one then gives nothing for the other's
   courses.
4. **Should a person's name be correctable?** Once they've joined, nobody can change it. Each registrar that
   ADMIN_EMAIL adds is called "Registrar", so with two of them a history doesn't say which one decided.
5. **Should People show that an invitation has expired?** After eight days its link is refused, but the row still
   says only "Invited".

### What I tried
- Saved data: I built the releases at 239f013, d207304 and 4e2eb85, saved rulings at every stage in each, and started
  this one on their data. Histories, the order and lists were kept. Each refused to go back once there was a lab.
- 15 kills while six callers proposed and approved, which lost no answered call. A second server on the same
  folder, also through a link. Each of the store's files cut short, emptied, removed or with a bit flipped, after
  which the server either had the whole book or refused to start. Restarts with a new, a taken and a disabled
  ADMIN_EMAIL.
- In Chromium: every search but People's, a filter with a comma in it, double clicks on "Put 2 above 1", and dragging
  at the 200-row limit. On the server, a check with 5,000 near misses took 1.5 s.
- In scenes: a ruling retired or moved during a drag, reloads of a half-filled form, years in other languages and
  formats, more pastes, printing, and a width of 320. Expired, disabled and duplicate invitations, joining while
  invited, other sessions after a new password, a demotion under an open screen, and Back after signing out.
