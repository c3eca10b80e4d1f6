# Notes

## Open questions about the spec
- **What if nobody that's left uses a service?** Its pool has nowhere to go, as when its only user is
  a service that was emptied earlier. The whole pool is reported as uncovered, under the service's
  name. Spreading it evenly would charge projects for something that they didn't use.
- **Is a cap an amount or a rate?** Either: dollars, or a percentage of a base that the treasurer
  enters, such as the grant's direct costs. A rate's cap is rounded down to the cent.
- **Can a project have several grants?** Here a project is one grant with one cap. A project with two
  grants is entered as two projects, each with its own use of the services.
- **Which service's dollars does a cap leave uncovered?** All of them, in proportion. None comes first.

## Rules that must always hold
1. What's allocated and what's uncovered add up to the original costs, to the cent.
2. An emptied pool never receives more.
3. No grant is charged beyond its cap.
4. What one grant can't cover is shown as uncovered, and is never moved onto another project.
5. I pay for a service in proportion to my use of it, to within a cent, and nothing if I don't use it.
6. A trace accounts for every cent of my charge, and never shows a cent that someone else paid.
7. The figures that I entered are never lost or overwritten without my being told.
