# Reviews

The owner has since settled every question below. README.md gives the limits that remain.

## 2027-01-07, at 5d1d237

**No bug was found.**

### What was tried
All of it was on the built program, in a terminal.

- 120 random runs of 350 keys, forms, clicks and resizes, with closing, reopening and undo. After a
  restart, each period's export matched a model written for this review, to the cent. Nothing panicked.
- Exports to the plan's own file by links and other spellings, to folders, pipes and devices, and past a
  limit on file size. The plan was never touched, and no half-written file was left.
- Plans that were empty, cut short, doubled, moved while in use or reached by a link, or that had repeated
  or unknown keys. Two copies on one file, a missing folder, and signals with figures unsaved.
- Odd figures and caps, pastes, control characters, a name of 5,000 letters, and Enter pressed twice.
- Screens 1 to 4 and a trace at 80 by 24, with costs just under a billion.
- 100 services, 1,000 projects and 20 kept orders. No change took more than a quarter of a second.

### For the owner to decide
Each of these follows from a rule or a gap in README.md or NOTES.md, but could hurt a user. The worst is first.

1. **A grant that's deleted and added again gets its whole cap again.** Close the sample as Q1, in which
   GeneGraph reaches its cap of 35,000. Delete GeneGraph, add it again with that cap and a Payroll use of
   4.5, and set Payroll to 100,000. It's allocated 26,470.59 more, with no warning. After a restart, the only
   key that brings a deleted project back is `r`, which drops the open period. Taking a project's `account`
   out of the file does the same harm. Should adding an ended project's name warn, or offer its history?
2. **An export replaces a plan that has a flaw.** Copy sample.json to old.json, and misspell one user in it
   or cut off its last five bytes. Export to `old.json`. It says "old.json was written", and figures that
   could have been mended are gone. Only a valid plan is refused. Should anything that looks like one be?
3. **A second copy exports old figures with no warning.** Start two copies on the sample, and close Q1 in
   one. The other still exports Q1's charges as `(open)`, so they could be posted twice. It only notices
   that the file has changed when it next saves. Should an export check that too?
4. **Unsaved figures are lost if the terminal's window is closed.** Move the plan's file while the program
   runs, change a cost, and close the window. While a save is failing the screen says "Not saved", but
   there's no way to save under another name, and the figures are only printed to the terminal that has gone.
5. **Some names mislead in an export.** A project `=1+1` is written as it is, which a spreadsheet may run. A
   project `(no users)` and a closed period `(open)` can't be told from the program's own. `PlotKit` with
   a pasted zero-width space is accepted beside `PlotKit`, and a name of only that space isn't blank.
6. **A trace can be dollars off from a calculator.** In the plan of 100 services that NOTES.md mentions, the
   first row shows 246,470.49 allocated, where a calculator gives 246,481.29. The charge itself is right.

## 2027-01-07, a second review, at 40c450e

**No bug was found.** This one looked where the review above didn't. Its six questions are still open.

### What was tried
All of it was on the built program, in a terminal.

- Traces on 60 random plans of up to 6 services, with their stops opened, against exact fractions. Of 897
  rows, the worst was 2.1 cents off. The routes' ends added up to the charge, and to "Where it began".
- 25 random runs of keys, each typed singly and then all at once. The last screen and the files were the
  same. Also clicks behind a form and the warning about reopening, and Ctrl-Z in a form.
- 47 files written by hand, with exponents, extra places, quoted numbers, nulls, malformed caps and a
  byte-order mark. No figure was rounded or guessed at.
- 20 ways to name the plan and about 40 to name an export, a folder whose name isn't UTF-8, a working
  folder that's renamed or removed, and redirected input and output.
- 60 kills during a run of saves. Each time the plan opened, and after the next save no stray file was left.
- Every screen at 40 and 50 columns, and at 80 with costs at their limit. No amount was cut without a `…`.
- Long histories. With 120 periods of 20 services and 200 projects, a change takes a quarter of a second.
  With 100 services and 1,000 projects it takes 4 seconds, and the run 3.6 GB. A file of 1.1 GB still opens.
- The overflow that README.md names, with 923 periods of 100 services at the largest cost. The Periods screen
  doesn't open and says that a bug stopped it, and the program goes on.

### For the owner to decide
None of these is counted as a bug, but each could hurt a user. The worst is first. The first two start
from TICKET.md's small plan with Alpha's cap at 2,000, closed as Q1 and Q2, and with Office at 1,200 in
each of those and in the open period. Alpha is then allocated 900, 900 and 200.

1. **A closed period that's taken out of the file gives its room back.** Remove Q2 from `closed_periods`.
   The file opens with no warning, and Alpha is allocated 900 in the open period, so it's billed 2,700 in
   all against its cap of 2,000. Removing Q1, or changing a closed cost by a cent, is refused. README.md
   only warns against editing `account`. Should a missing period be noticed too?
2. **Renaming in the file alters a closed period's export.** Replace every `Alpha` in the file with `Gamma`.
   It opens with no warning, and Q1 now exports `Q1,Gamma,900.00,0.00`. If the two projects' names are
   swapped, Q1 bills Beta the 900. Renaming with `e` leaves Q1 alone. Should rule 10 hold against such an edit?
3. **On a slow connection, an arrow key can reorder the pools.** In the sample, select Legal, and send Down
   with 80 ms between its Esc and its `[B`. The `[` is taken as a key, so Legal moves first and that's saved
   with no notice. The allocated total goes from 99,899.23 to 101,700.85. `u` undoes it if it's noticed in
   that run. With 20 ms between them it's read as Down. Should a move say what it did, or use another key?
