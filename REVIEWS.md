# Reviews

## 2027-01-08, at d5ab744

Two small bugs. I found no wrong award, total or permission, and no panic.

### Bugs
1. **A paste can lose a row and give another its credits, with no error.** Under "Paste several", paste
   these rows with tabs between the cells. Two of the titles are ditto marks.

       BIO 101     Biology   3
       BIO 101L    "         1
       BIO 102     "         4

   - Right: three courses, or a refusal that names a row. NOTES.md says that if one row is wrong, none is added.
   - Seen: "Added 2 courses." BIO 102 is missing, and BIO 101L has the title "1 BIO 102" and 4 credits.
   - The titles `"Hamlet` and `Pipe 2"`, in neighboring rows, merge in the same way.
2. **A code that's copied from a PDF or a web page isn't found.** With MAT 140 in the catalog, search the first
   screen for it with a no-break space (U+00A0), an en dash (U+2013) or a no-break hyphen (U+2011) for its space.
   - Right: MAT 140, as for "MAT-140". NOTES.md says that spaces and dashes don't make a code a different one.
   - Seen: "No course matches. If yours isn't listed, ask its department's adviser here to look at it."
   - A code that was saved as "BIO–200", with an en dash, isn't found by "BIO200" either. The adviser's
     "Outside courses" field misses such codes too.

### For the owner to decide
NOTES.md allows these, or doesn't rule them out, but each could hurt someone.
1. **Should a forecast assume the best grade?** It leaves the grade blank, which meets every minimum, so it can be
   false for a grade that its own sentence allows. MATH 1 has 3 credits here, and MATH 2 has 5.
   - The book is A + B → MATH 2 (A or better), B → MATH 1, and C + B → MATH 2. With A and C ticked she reads
     "Take B to receive MATH 2", +5 credits, with no condition. If she then earns a B, she gets only MATH 1.
   - The book is A + B → MATH 2 (B or better), and A + B → MATH 1 (C or better). With A ticked she reads "Even
     with B (C or better), a higher ruling would spend one of these courses first", +5 credits. With a C, none
     does, and she gets MATH 1.
2. **Should she lose a lab by ticking another course?** The book is CHM 152 → CHEM 101, and then
   CHM 151 → CHEM 101 + CHEM 101L. CHM 151 alone gives 4 credits. Both give 3, with CHM 151 unused, and the
   registrar gets no warning.
3. **Should a blank year meet an ended ruling?** One that ended with 2020 still gives its credit in 2027, with
   only "Assumes …: until 2020" below it.
4. **Should renaming a college leave a line?** It changes what each of its approved rulings says, and no history
   shows it.
5. **Should a disabled registrar's invitees be pointed out?** One who has already accepted her own invitation at
   a spare address is still a registrar there, and People doesn't say who invited whom.
6. **Should the book's filter for a college include the rulings that mix colleges?** "Hill College" leaves out
   a ruling from Hill and Harbor, which has a choice of its own, "Hill College and Harbor College".

### What I tried
- On the built server: 1,000 random transcripts against a model of my own, with labs, grades and years, each also
  as a saved list. 60 rounds of racing proposals, and of an approval against a withdrawal and a revision.
  Strangers, lower roles, a demotion, a disabling, restarts, and odd names, codes, ids and pasted rows.
- 30,000 rulings and 30,000 outside courses, on the server and in Chromium. The slowest call that I timed was the
  priority list, at 2 s, and its search took half a second a key. A check of 100 courses took 0.14 s.
- In scenes: reloads, Back, damaged links, mistyped years, going offline, a lost reply, two people revising at
  once, a change under an open dialog, the download, a phone's width, and 400 random steps for each role.
