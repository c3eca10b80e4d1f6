# Notes

## Open questions about the spec
- **What if nobody that's left uses a service?** Its pool has nowhere to go, as when its only user is
  a service that was emptied earlier. The whole pool is reported as uncovered, under the service's
  name. Spreading it evenly would charge projects for something that they didn't use.
- **Is a cap an amount or a rate?** Either: dollars, or a percentage of a base that the treasurer
  enters, such as the grant's direct costs. A rate's cap is rounded down to the cent.
- **Can a project have several grants?** Here a project is one grant with one cap. A project with two
  grants is entered as two projects, each with its own use of the services.
- **Which service's dollars does a cap leave uncovered?** All of them, in proportion. None comes first.
- **How near to a calculator must the figures inside a trace be?** They always add up exactly, and no
  charge depends on them. But each service's cost is rounded by itself at each stop, and the roundings
  can all lean one way. In a plan that's built for that, a row is off by 7 cents with 10 services, 1.62
  with 40 and 10.80 with 100, and worse plans may exist. Rounding each row as a whole would be nearer,
  but "Where it began" would then no longer be the sum of the routes' ends.

## Rules that must always hold
1. What's allocated and what's uncovered add up to the original costs, to the cent.
2. An emptied pool never receives more.
3. No grant is charged beyond its cap.
4. What one grant can't cover is shown as uncovered, and is never moved onto another project.
5. My share of a service's pool is in proportion to my use of it, to within a cent, and is nothing if I
   don't use it. Its cost may still reach me through a later service that I do use.
6. A trace accounts for every cent of my charge, and never shows a cent that someone else paid.
7. The figures that I entered are never lost or overwritten without my being told.

## Other rules
- Use by a service whose pool is already empty doesn't count, and the pool is split among the rest.
- Shares are rounded down, and the odd cents go to those that lost the most. In a tie they go to the
  services in their order, and then to the projects in the order that they were added.
- A trace is indented by four levels at most. A deeper row says how much deeper, as in `+2`.
- A trace leaves out a route whose amount is rounded to nothing.
- Costs and caps run from 0 to 999,999,999,999.99, rates to 999.99%, and uses to 999,999,999.9999. A
  figure that's typed with more places is refused, even if they're zeros. There are no negative costs.
- A blank cap means no cap, and a cap of 0 means that the grant pays nothing.
- No two services or projects have the same name, even in different case.
- A new service is emptied last, in the kept orders too. Deleting one also deletes its uses.
- A kept order holds only the order, so it's always compared on today's figures.
- If a comparison is too wide for the terminal, it leaves out the kept order's allocated amount, and
  still shows the change.
- The present order above a comparison, and the list of pools with no users, are cut short after three
  lines. The Services screen has them all.
- A key that comes within 50 ms of Esc is read as Alt and that key, which only a form's fields act on.
- Undo goes back as far as the start of the run.
- A file that isn't a valid plan is left alone, and the program exits with 1.
- If a save fails, the screen says so and the save is tried every 5 seconds. If something else has
  changed the file, it's never overwritten.
- At the end of a run that changed anything, if the figures are unsaved, or the file has been changed or
  removed since they were saved, they're printed and the program exits with 1.
