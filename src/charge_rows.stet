// The rows in which charges are listed, in an export and on the screens. Each project has one, and
// the pools that nobody used share the next, so that the rows add up to the costs.
import ./books { Books }
import ./figures { Usd }
import ./ledger { Standing }
import ./plan { Project }
import ./stepdown { Charge, Outcome }

pub const total_name = "(total)"

pub data Row { name: Str, charge: Charge, is_ended: Bool = false }

pub fn of_period(books: Books) -> List<Row> {
  spec projects = books.plan.projects
  claim result.size == projects.size + (if books.outcome.stranded() == 0 { 0 } else { 1 })
  claim every at, charge in books.outcome.charges {
    result[at].name == projects[at].name and result[at].charge == charge
  }

  // The last row bills nobody.
  claim if result.get(projects.size) is some(last) { last.charge.allocated == 0 }

  // **To the cent.**
  claim result.sum(row => row.charge.allocated + row.charge.uncovered)
    == books.plan.services.sum(service => service.cost)

  of_outcome(books.plan.projects, books.outcome)
}

// An outcome that's set beside another needs the same rows. So `beside` is what the other one's
// unused pools left uncovered.
pub fn of_outcome(projects: [Project], outcome: Outcome, beside: Usd = 0) -> List<Row> {
  rows = List.filled_by(projects.size, at => Row {
    name: projects[at].name,
    charge: outcome.charges[at],
  })

  with_no_users(rows, outcome.stranded(), beside)
}

// `stranded` is what the unused pools of all periods left uncovered.
pub fn to_date(standings: [Standing], stranded: Usd) -> List<Row> {
  rows = standings.map(standing => Row {
    name: standing.account.name,
    charge: Charge { allocated: standing.account.allocated, uncovered: standing.account.uncovered },
    is_ended: standing.is_ended,
  })

  with_no_users(rows, stranded)
}

fn with_no_users(take rows: List<Row>, stranded: Usd, beside: Usd = 0) -> List<Row> {
  if stranded != 0 or beside != 0 {
    rows.push(Row { name: "(no users)", charge: Charge { allocated: 0, uncovered: stranded } })
  }

  rows
}

pub fn with_total(take rows: List<Row>) -> List<Row> {
  charge = Charge {
    allocated: rows.sum(row => row.charge.allocated),
    uncovered: rows.sum(row => row.charge.uncovered),
  }

  rows.push(Row { name: total_name, charge })
  rows
}
