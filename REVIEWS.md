# Reviews

## 2027-01-07, at 5d1d237

**No bug was found.**

### What was tried
All of it was on the built program, in a terminal.

- 120 random runs of 350 keys, forms, clicks and resizes, with closing, reopening and undo. After a
  restart, each period's export matched a model written for this review, to the cent. Nothing panicked.
- Exports to the plan's own file by links and other spellings, to folders, pipes and devices, and past a
  limit on file size. The plan was never touched, and no half-written file was left.
- Plans that were empty, cut short, doubled, moved while in use or reached by a link, or that had repeated
  or unknown keys. Two copies on one file, a missing folder, and signals with figures unsaved.
- Odd figures and caps, pastes, control characters, a name of 5,000 letters, and Enter pressed twice.
- Screens 1 to 4 and a trace at 80 by 24, with costs just under a billion.
- 100 services, 1,000 projects and 20 kept orders. No change took more than a quarter of a second.

### For the owner to decide
Each of these follows from a rule or a gap in README.md or NOTES.md, but could hurt a user. The worst is first.

1. **A grant that's deleted and added again gets its whole cap again.** Close the sample as Q1, in which
   GeneGraph reaches its cap of 35,000. Delete GeneGraph, add it again with that cap and a Payroll use of
   4.5, and set Payroll to 100,000. It's allocated 26,470.59 more, with no warning. After a restart, the only
   key that brings a deleted project back is `r`, which drops the open period. Taking a project's `account`
   out of the file does the same harm. Should adding an ended project's name warn, or offer its history?
2. **An export replaces a plan that has a flaw.** Copy sample.json to old.json, and misspell one user in it
   or cut off its last five bytes. Export to `old.json`. It says "old.json was written", and figures that
   could have been mended are gone. Only a valid plan is refused. Should anything that looks like one be?
3. **A second copy exports old figures with no warning.** Start two copies on the sample, and close Q1 in
   one. The other still exports Q1's charges as `(open)`, so they could be posted twice. It only notices
   that the file has changed when it next saves. Should an export check that too?
4. **Unsaved figures are lost if the terminal's window is closed.** Move the plan's file while the program
   runs, change a cost, and close the window. While a save is failing the screen says "Not saved", but
   there's no way to save under another name, and the figures are only printed to the terminal that has gone.
5. **Some names mislead in an export.** A project `=1+1` is written as it is, which a spreadsheet may run. A
   project `(no users)` and a closed period `(open)` can't be told from the program's own. `PlotKit` with
   a pasted zero-width space is accepted beside `PlotKit`, and a name of only that space isn't blank.
6. **A trace can be dollars off from a calculator.** In the plan of 100 services that NOTES.md mentions, the
   first row shows 246,470.49 allocated, where a calculator gives 246,481.29. The charge itself is right.
