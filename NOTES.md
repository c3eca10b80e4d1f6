# Notes

## Open questions about the spec
None. The owner has settled the earlier ones.

## Rules that must always hold
1. In each period, and to date, what's allocated and what's uncovered add up to the costs, to the cent.
2. An emptied pool never receives more.
3. Over all periods together, no grant is charged beyond its cap, even if I delete it and add it again
   under its name.
4. What one grant can't cover is shown as uncovered, and is never moved onto another project or into
   another period, even if the cap is raised.
5. My share of a service's pool is in proportion to my use of it, to within a cent, and is nothing if I
   don't use it. Its cost may still reach me through a later service that I do use.
6. A trace accounts for every cent of my charge, and never shows a cent that someone else paid.
7. The figures that I entered are never lost or overwritten without my being told.
8. A closed period's figures, charges and traces never change, unless I reopen it or undo its closing.
9. An export has the amounts that the screen shows, and they add up to the period's costs, to the cent.
10. A closed period exports the same text, however long after its closing.
11. An export never replaces anything but an empty file or an earlier export.
12. Keeping unsaved figures never replaces any file.

## Other rules
- If nobody that's left uses a service, its whole pool is uncovered, under the service's name.
- A cap is an amount, or a percentage of a base, which is rounded down to the cent.
- A project is one grant with one cap. A project with two grants is entered as two projects.
- A cap leaves all the services' dollars uncovered in proportion. None comes first.
- A trace adds up exactly, and no charge depends on its figures. But each service's cost is rounded by
  itself at each stop, and the roundings can all lean one way. In a plan that's built for that, a row is
  off from a calculator by 7 cents with 10 services, 1.62 with 40 and 10.80 with 100, and worse plans
  may exist.
- A grant's room is its cap less what closed periods allocated to it. Charges, traces and kept orders all
  go by it. A cap below what they allocated is refused, with that amount, and so is a file that has one.
- A period isn't closed if its costs total 0, or under a name that's blank or a closed period's in any
  case. The next one opens with every cost at 0, and all else the same.
- A renamed project keeps its history. Adding one under the name of one that's listed as ended, in any
  case, brings that one back with its history, and the screen says so. If several have that name, it's the
  last listed. It takes the name and cap as typed, has no uses, comes last on the Projects screen, and keeps
  its row in the list to date. Under any other name, a project that's added has no history.
- Renaming a project to a listed ended one's name is refused. If a file already has a project and an ended
  one of the same name, they stay apart, and that project's cap and the case of its name can still be changed.
- The list to date has the projects in the order that they were added, under their latest names. A
  deleted one is marked as ended, and is left out if it had no share in any closed period.
- A look back starts on the Services screen. Any key that would change something, `u` included, only says
  that the period is closed. An export isn't a change, so it works there, and `u` passes over it.
- Reopening drops all that was entered since the latest closing. It warns first, `y` goes ahead, and any
  other plain key cancels. Closing and reopening are each one change, which `u` undoes.
- The file records each closed period's charges. It isn't a valid plan if they don't follow from that
  period's figures. A file with no periods in it is one open period.
- Use by a service whose pool is already empty doesn't count, and the pool is split among the rest.
- Shares are rounded down, and the odd cents go to those that lost the most. In a tie they go to the
  services in their order, and then to the projects in the Projects screen's order.
- A trace is indented by four levels at most. A deeper row says how much deeper, as in `+2`.
- A trace leaves out a route whose amount is rounded to nothing.
- Costs and caps run from 0 to 999,999,999,999.99, rates to 999.99%, and uses to 999,999,999.9999. A
  figure that's typed with more places is refused, even if they're zeros. There are no negative costs.
- A blank cap means no cap, and a cap of 0 means that the grant pays nothing.
- No two services or projects have the same name, even in different case.
- A new service is emptied last, in the kept orders too. Deleting one also deletes its uses.
- A kept order holds only the order, so it's always compared on the figures of the period that's shown.
- If a comparison is too wide for the terminal, it leaves out the kept order's allocated amount, and
  still shows the change.
- The present order above a comparison, and the list of pools with no users, are cut short after three
  lines. The Services screen has them all.
- A key that comes within 50 ms of Esc is read as Alt and that key, which only a form's fields act on.
- A `[` that's the next key after an Esc, within a second, does nothing. Every move of a pool says which one
  moved and that `u` undoes it. A notice lasts until the next key, unless that's a capital letter just after
  a `[`, which may be the rest of an arrow key.
- Undo goes back as far as the start of the run.
- A file that isn't a valid plan is left alone, and the program exits with 1.
- If a save fails, the screen says so and the save is tried every 5 seconds. If something else has
  changed the file, it's never overwritten.
- At the end of a run that changed anything, if the figures are unsaved, or the file has been changed or
  removed since they were saved, they're printed and the program exits with 1, or by the signal that stopped it.
- Before they're printed, they're kept with all their periods in a new file, even if the terminal has gone.
  It has the plan's name as it was given, with the first free one of `.unsaved`, `.unsaved2`, `.unsaved3`
  and so on. A folder or a link takes a name too. The last message names the file, or says that it couldn't
  be written. A hangup during that last save is ignored.
- An earlier export is a file whose first line is `Period,Project,Allocated,Uncovered`, up to a line feed or
  the file's end. One byte-order mark may come before it, and one carriage return after. It's replaced with
  no question asked, as an empty file is. Any other file is refused, and so is any name that leads to the
  plan's own file, even one that isn't there yet. The form then stays open and says why.
- An export is refused, in a look back too, if something else has changed or removed the plan's file since
  this run last read or saved it, or if that file can't be read. The form stays open and says why. It goes
  by the file's contents. A new plan with no file yet still exports, and so does one whose own save failed.
- An export's name is used as typed, spaces and all. If it's blank, or is that of a folder, a pipe or a
  device, or the export fails, the form stays open and says why. No half-written file is left.
- An export has a line for each project in the screen's order, even one with nothing charged, and no total.
  If pools that nobody used left anything uncovered, a last line has their sum, as `(no users)`.
- In an export, the open period is `(open)`, and amounts have two decimals and no separators. Names are
  whole and unaltered, even one that begins with `=`. One with a comma, a double quote or a line break is
  quoted. The file is UTF-8, and each line ends in a line feed.
