# Overhead Passed Down the Line

This is a full-screen terminal program for the treasurer of a nonprofit that handles payroll, legal work
and bookkeeping for several sponsored projects. It divides those shared costs among the projects, shows
where each dollar of a charge came from, and shows what the projects' grants won't pay for.

## How it divides the costs

You enter each shared *service* with its cost, each *project* with its grant's *cap* on overhead, if it has
one, and how much the projects and the other services use each service.

A service's *pool* is its own cost plus whatever other services have passed to it. The program empties the
pools one at a time, in an order that you choose. Each is split by use among the projects and the services
whose pools haven't been emptied yet. All that reaches a project is its *share*. The part that its grant
pays is *allocated*, and whatever is beyond the cap is *uncovered*. If nobody that's left uses a service,
its whole pool is uncovered too, under the service's name.

You bill one *period* at a time, and *close* it to fix its charges. A cap holds across all the periods, so
a grant's *room* is its cap less what the closed periods allocated to it.

## Billing a period

From this folder, build the program and start it on a copy of the sample.

    stet build
    cp sample.json tmp/try.json
    tmp/main tmp/try.json

1. **Read the charges.** The Services screen lists three pools, and what each project is charged. Its
   totals are below them.

       Costs 114,250.00 = allocated 99,899.23 + uncovered 14,350.77

2. **Try another order.** Press `k` to keep the present order to compare with, and then `]` twice to empty
   Payroll last. That brings the uncovered total down to 9,851.33, and charges StarFit 5,297.12 more.

3. **Trace a charge.** To see why, press `2` for the Projects screen, and Enter to trace StarFit's charge.
   Each row is a *stop*, which is a pool that the money passed through on its way. Press Right to open the
   first stop, and see where its money came from. Left would close it again.

       ▾ Payroll             6 of 14 staff          27,115.38
         · its own cost                             20,571.43
         ▸ Bookkeeping       520 of 2,100 entries    3,415.38
         · Legal             45 of 225 hours         3,128.57
       ▸ Bookkeeping         410 of 2,100 entries    6,283.41
       · Legal               20 of 225 hours         3,244.45

4. **Go back to the first order.** Press `4` for the Compare screen, and Enter to use the order that you
   kept. The totals are those of step 1 again.

5. **Close the period.** Press `5` for the Periods screen and then `c`, type `2026` and press Enter. The
   next period opens with every cost at 0, and everything else the same.

       2026       114,250.00   99,899.23   14,350.77
       (open)           0.00        0.00        0.00

6. **Export its charges for the bookkeeper.** Press Enter to look back at 2026. Then press `2` and `x`, type
   `tmp/charges.csv` and press Enter. That file now holds these lines.

       Period,Project,Allocated,Uncovered
       2026,StarFit,31346.12,0.00
       2026,GeneGraph,35000.00,11038.28
       2026,TideModel,18000.00,3312.49
       2026,PlotKit,15553.11,0.00

7. **Quit.** Press `q`. There's no key for saving, since each change was saved in `tmp/try.json` at once.

To start from nothing, name a file that doesn't exist yet.

## The screens and their keys

| Key | Screen | What you do there |
|-|-|-|
| `1` | Services | `a` adds a service and its cost, `e` edits it and `d` deletes it. `[` and `]` empty its pool earlier or later, and `k` keeps this order to compare with. |
| `2` | Projects | `a` adds a project and its cap, which is an amount such as `5,000`, a rate such as `10% of 80,000`, or blank for no cap. `e` edits it and `d` deletes it. Enter traces its charge until you press Esc, and `x` exports the period's charges. The line below the list has what closed periods allocated to it, and its room. |
| `3` | Use and steps | Left and Right go through the steps, each of which empties one pool. Enter sets how much the selected project or service uses that step's service. |
| `4` | Compare | Up and Down choose a kept order to set beside the present one. Enter goes back to it, and `d` deletes it. |
| `5` | Periods | `c` closes the open period under a name. `r` reopens the latest closed one, and drops all that was entered since. Enter looks back at a closed period on screens 1 to 4, until you press `5`. The second list has each project's amounts to date. |

Up and Down select a row, Tab moves between two lists, and `q` quits. `u` undoes a change, even a closing
or a reopening, as far back as the start of the run. A key that acts on a row only works while that row's
list has the highlight.

A terminal of 80 by 24 is enough while the costs to date and each cap are under a billion. Names of more
than 11 letters may then be cut short, and so may a kept order, or a trace's "For using". Whatever is cut
ends in `…`, and a wider terminal shows it.

## Exports, ended projects and unsaved figures

An export is of the period that's shown, and calls the open one `(open)`. It has a line for every project,
and no total. If pools that nobody used left anything uncovered, they share a last line, `(no users)`. A
relative file name is taken from the folder where you started the program. An empty file or an earlier
export is replaced with no question asked, and any other file is refused. If something else has changed or
removed the plan's file, the program neither saves nor exports, so quit and start again.

A deleted project that had a share in a closed period is listed as ended. Adding a project under its name,
in any case, brings it back with its history. No other project can be renamed to that name, so a new grant
needs a new name.

If a run ends with figures that may not be in the plan's file, they're printed, and also kept beside it in a
new file, even if the terminal's window was closed. For `plan.json` that's `plan.json.unsaved`, or else the
first free one of `plan.json.unsaved2`, `plan.json.unsaved3` and so on. It opens like any other plan.

## Limits

- **A grant is known by its last name.** Under another spelling, or under a name that it had before it was
  renamed, it's a new grant with its whole cap. If an older plan has a project and an ended one of the same
  name, they stay apart, each with its own history. If both end, it's the last listed that comes back,
  whichever was deleted last.
- **Other names aren't checked.** One such as `=1+1` is exported as it is, and a spreadsheet may run it. A
  project `(no users)` or a period `(open)` can't be told from the program's own. Names that differ only by
  an invisible character count as different.
- **Edits to the file by hand aren't all noticed.** Taking out the latest of the `closed_periods`, or a
  project's `account`, gives grants their room back. Renaming a project throughout the file changes what
  its closed periods export.
- **A trace's rows are rounded at each stop.** In a plan of 100 services that's built for it, a row is 10.80
  off from a calculator (see NOTES.md). The trace still adds up, and the charges are right.
- **An earlier export is known only by its first line,** `Period,Project,Allocated,Uncovered`, with or without
  a byte-order mark before it and a carriage return after it. So it's replaced even if it's of another period
  or plan, or has your notes further down. One that a spreadsheet saved with other separators, quoted titles
  or no line feeds is refused.
- **An export is checked against the plan's file only as it's made.** It doesn't know what has been posted, or
  what another copy has entered and couldn't save. An earlier export of `(open)` stays as it was after a closing.
- **Unsaved figures are only kept as a run ends.** A power cut or `kill -9` loses them, and so does a closed
  window if the plan's folder is gone or can't be written to. A form that wasn't entered isn't kept. The next
  run doesn't mention an `.unsaved` file, and never merges or removes one.
- **A `[` that's the next key after Esc, within a second, does nothing,** even if you meant it. Press it again.
  An arrow key that's split by longer than that still moves the pool, and the screen then says so. The rest of
  a split key is read as typed, so Page Up, for one, may go to screen 5.

## What's proved

What's proved holds for every input, and not just for those that were tried. The proofs are about the
figures that the program holds once it has read them. The keys, the forms, the screens, and the text that's
saved, loaded or exported are only tested.

For every period, with the pools in any order:

- The allocated and uncovered amounts add up to the original costs, to the cent.
- No step passes anything to its own pool or to one that was emptied earlier.
- Each share of a pool is within a cent of its exact proportion, and whoever doesn't use a service
  gets none of that pool. A pool is left unshared only if nobody that's left uses it.
- No grant is charged beyond its room, which is its cap less what closed periods allocated to it. None of
  its share is uncovered until that room is used up.
- A project's allocated and uncovered amounts add up to just what the pools passed to it, and the other
  grants' caps make no difference to either.
- The charges are never out of date, in the present order or in a kept one.

For every history of periods:

- What a project has been allocated in all periods together is within its cap. That's so now, and was so
  at each closing, under the cap that it had then.
- A project keeps its history when it's renamed, and no two share one.
- A deleted project that has had a share stays ended under its last name, through every edit and closing,
  until it's brought back. One that's added under that name has the history of the last such project, and
  under any other name has none. No edit gives that name to any other project that doesn't have it already.
- The names that the list to date has as ended are just the last names of those projects.
- Each period begins with just what the earlier ones allocated to each project and left uncovered.
- The projects' amounts to date, with the pools that nobody used, add up to the costs of all periods.
- Closing keeps the period's figures and outcome as they stood. The next period has the same services,
  uses, projects, caps and kept orders, with costs of 0. Closing is refused only if the costs total 0 or
  the name is blank or taken, and then nothing changes.
- While the program runs, nothing but reopening or an undo alters the closed periods. Reopening opens just
  the latest, as it stood at closing.
- Nothing changes during a look back. That's checked on every change.

For every trace, whichever stops are open:

- Its rows add up to the project's allocated and uncovered amounts, and so does the list of where they
  began. The rows under an open stop add up to that stop.
- No cent of a pool is counted twice, whether in two projects' traces, on two routes to one project, or
  as both allocated and uncovered.

For every export:

- Its lines have each project's name and amounts, in order, and one more only if unused pools left
  something uncovered. They add up to the period's costs, to the cent.
- While a period stays closed it gives the same text, whatever has been entered or closed since. That it
  does so after a restart is only tested.
- It changes no period, and adds nothing to undo.
- It's never written without first checking that nothing else has changed the plan's file.

For every edit and save:

- No two services or projects have the same name, even in different case. Every user of a service is a
  project or another service, and each kept order has each service once. That's so of a loaded file too.
- Moving a pool, or going back to a kept order, leaves every cost, use and cap as it was.
- Adding, changing, renaming or deleting a service or a project leaves everyone else's costs, uses and
  caps alone, except that a deleted service's uses go with it. Setting a use changes just that one. A
  service or project that's added starts with no uses.
- If its figures can be read and are in range, an edit is refused only for a name that's blank or taken,
  for renaming a project to an ended one's name, or for a cap below what closed periods allocated. Then the
  plan doesn't change.
- Each change in this run can be undone, which puts every period back as it was just before.
- Only a save, an export or keeping unsaved figures writes a file. A save never writes without first
  checking that nothing else has changed the plan's file.
- Unsaved figures aren't printed until they're in a new file, or writing one has failed. That's written
  only by a call that refuses a name that's taken.

## What's checked at run time

The program checks these as it runs:

- That the file hasn't changed, just before each save and export. Another kind of program that wrote it in the
  instant after that check wouldn't be noticed. It's checked again at the end of a run that changed it.
- That an export's name doesn't lead to the plan's file, and that any file there is empty or an earlier
  export. Here too, what another kind of program wrote in the last instant wouldn't be noticed.
- That the name for unsaved figures is free. The disk checks that as it names the file, except on some
  shared folders, where it's looked at just before.
- Overflow, which would take thousands of services at the largest cost, counting all periods, and that a
  selected row exists. The proofs are about the calls that pass these checks.

## What's only tested

Tests check these, and no proof does:

- That each figure in a trace is within two cents for each service of what a calculator gives, on random
  plans of up to 24 services.
- That the list of where a charge began agrees with the ends of its routes, service by service.
- Who gets an odd cent, against a slow model.
- The rest of the list to date, that ended projects come back after a restart too, and that a look back
  shows the screens and traces as they were at closing. Random histories are compared with a slow model.
- That a file is refused if a closed period's recorded outcome doesn't follow from its figures.
- Reading what's typed, and that each key and form makes the right edit to the highlighted row.
- That a `[` just after Esc moves no pool, and that each move is named, on random keys at any pace.
- The screens. Every table is read at 80 by 24 by row and by column, on random plans of up to 10 services
  and 20 projects that cost under a billion.
- That each change is saved at once, and that the file reads back as the same periods.
- Saving, including a power cut, a failing disk and two copies of the program on one file.
- When unsaved figures are kept, under which name and with what in the file, for each way that a run ends.
  The built program is also tested with its terminal closed.
- That an export is of the period that's shown, and has the screen's amounts, on random plans and
  histories. Its quoting, which names are refused, which files count as earlier exports, a failing disk
  and two copies exporting to one file.
- The steps under "Billing a period".
- The built program, on 100 services and 1,000 projects with costs and uses at their limits, and on 120
  closed periods of 10 services and 100 projects. Its speed and memory were only measured by hand: with
  those periods, a change takes 40 to 60 ms to save, and keeps about 120 KB for undo.

## The code

| In src/ | What it has |
|-|-|
| figures, plan, plan/ | What the treasurer enters for a period, and the edits that she can make to it |
| stepdown, books | How the pools are emptied and the caps applied, and a plan with its outcomes |
| ledger, accounts | The closed and open periods, and what each project carries forward |
| ended_projects | Which projects have ended, and under what names |
| charge_rows | The rows of charges that an export and the screens list |
| blend, parcels, route_tree | Following a charge back |
| outline, proofs/ | What only the proofs about tracing use |
| file_format, plan_file | The layout of the plan's file and its checks, and reading and saving it |
| export, export/ | An export from start to end, with its text, its file and its refusals |
| app, form, prompt | The state of the interface, its forms, and the box that they're typed into |
| view, screens/ | The screens and their keys |
| main, autosave, shutdown | Starting a run, saving each change, and keeping unsaved figures at its end |
| end_to_end/ | Tests that run the whole program on a simulated machine |
| test_helpers/ | The plans, terminals and other helpers that the tests share |

A module's own tests are beside it, in a `.tests` file of the same name. In screens/, every_table.tests and
random_histories.tests check all the screens together. test/run.stet types into the built program.
`stet prove --thorough` proves the claims, and `stet test --thorough --scripts` runs all the tests.

NOTES.md has the rules that must always hold, and the smaller ones that aren't given here.
