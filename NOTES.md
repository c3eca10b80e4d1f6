# Notes

## Rules that must always hold
1. In each period, in its export and to date, what's allocated and what's uncovered add up to the costs,
   to the cent.
2. An emptied pool never receives more.
3. Over all periods together, no grant is charged beyond its cap, even if I delete it and add it again
   under its name.
4. What one grant can't cover is shown as uncovered, and is never moved onto another project or into
   another period, even if the cap is raised.
5. My share of a service's pool is in proportion to my use of it, to within a cent, and is nothing if I
   don't use it. Its cost may still reach me through a later service that I do use.
6. A trace accounts for every cent of my charge, and never shows a cent that someone else paid.
7. The figures that I entered are never lost or overwritten without my being told.
8. A closed period's figures, charges, traces and exported text never change, unless I reopen it or undo
   its closing.
9. An export has the amounts that the screen shows.
10. An export replaces nothing but an empty file or an earlier export, and keeping unsaved figures replaces
    no file at all.

## Other rules

### Figures and charges
- Costs and caps run from 0 to 999,999,999,999.99, rates to 999.99%, and uses to 999,999,999.9999. A
  figure that's typed with more places is refused, even if they're zeros.
- A cap that's a percentage is rounded down to the cent. A cap of 0 means that the grant pays nothing.
- A project is one grant with one cap. A project with two grants is entered as two projects.
- Shares are rounded down, and the odd cents go to those that lost the most. In a tie they go to the
  services in their order, and then to the projects in the Projects screen's order.
- A new service is emptied last, in the kept orders too.
- A kept order holds only the order, so it's compared on the figures and rooms of the period that's shown.

### Traces
- A cap leaves all the services' dollars uncovered in proportion. None comes first.
- The roundings at a trace's stops can all lean one way. In a plan that's built for that, a row is off from
  a calculator by 7 cents with 10 services, 1.62 with 40 and 10.80 with 100, and worse plans may exist.
- A trace leaves out a route whose amount is rounded to nothing.
- A trace is indented by four levels at most. A deeper row says how much deeper, as in `+2`.

### Periods and ended projects
- No two closed periods have the same name, even in different case.
- Reopening warns first. `y` goes ahead, and any other plain key cancels.
- A look back starts on the Services screen. Any key that would change something, `u` included, only says
  that the period is closed.
- The refusal of a cap that's below what closed periods allocated gives that amount.
- The list to date has the projects in the order that they were added, under their latest names.
- When an ended project comes back, the screen says so. It takes the name and cap as typed, comes last on
  the Projects screen, and keeps its row in the list to date.
- A project that already has an ended one's name can still have its cap, or its name's case, changed.

### The screen and the keys
- If a comparison is too wide for the terminal, it leaves out the kept order's allocated amount, and
  still shows the change.
- The present order above a comparison, and the list of pools with no users, are cut short after three
  lines. The Services screen has them all.
- A key that comes within 50 ms of Esc is read as Alt and that key, which only a form's fields act on.
- Every move of a pool says which one moved and that `u` undoes it. A notice lasts until the next key,
  unless that's a capital letter just after a `[`, which may be the rest of an arrow key.

### The plan's file
- A file that isn't a valid plan is left alone, and the program exits with 1. That includes one with a cap
  below what closed periods allocated. A file with no periods in it is one open period.
- If a save fails, the screen says so and the save is tried every 5 seconds.
- A run that changed anything has unsaved figures if its last save failed, or if the file has been changed
  or removed since. It then exits with 1, or by the signal that stopped it.
- A folder or a link takes an `.unsaved` name too. The last message names the new file, or says that it
  couldn't be written. A hangup during that last save is ignored.

### Exports
- An export's name is used as typed, spaces and all. It's refused if it's blank, is that of a folder, a
  pipe or a device, or leads to the plan's own file, even one that isn't there yet.
- Whether the plan's file has changed goes by its contents, and an export is refused if they can't be read.
  A new plan with no file yet still exports, and so does one whose own save failed.
- If an export is refused or fails, the form stays open and says why. No half-written file is left.
- An export is UTF-8, and each line ends in a line feed. Amounts have two decimals and no separators. A
  name is never cut short, and one with a comma, a double quote or a line break is quoted.
