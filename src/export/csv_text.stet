// A period's charges, as the CSV that the bookkeeper gets.
import csv
import ../books { Books }
import ../figures { Usd }

const titles: List<Text> = ["Period", "Project", "Allocated", "Uncovered"]

data Line { project: Text, allocated: Usd, uncovered: Usd }

// A line for each project, and one for the pools with no users if they left anything uncovered.
fn lines(books: Books) -> List<Line> {
  spec projects = books.plan.projects
  claim result.size == projects.size + (if books.outcome.stranded() == 0 { 0 } else { 1 })
  claim every at, charge in books.outcome.charges {
    result[at].project == projects[at].name
      and result[at].allocated == charge.allocated
      and result[at].uncovered == charge.uncovered
  }

  // The last line bills nobody.
  claim if result.get(projects.size) is some(last) { last.allocated == 0 }

  // **To the cent.**
  claim result.sum(line => line.allocated + line.uncovered)
    == books.plan.services.sum(service => service.cost)

  charges = books.outcome.charges
  var lines = List.filled_by(charges.size, at => Line {
    project: books.plan.projects[at].name,
    allocated: charges[at].allocated,
    uncovered: charges[at].uncovered,
  })

  stranded = books.outcome.stranded()
  if stranded != 0 {
    lines.push(Line { project: "(no users)", allocated: 0, uncovered: stranded })
  }

  lines
}

pub fn to_csv(period: Str, books: Books) -> Text {
  var file = csv.Writer.for_programs(',', line_ending: :lf)
  file.write_row(titles)
  for line in lines(books) {
    file.write_row([period, line.project, line.allocated.text(), line.uncovered.text()])
  }

  file.take_text()
}

// An export is known by its first line. A spreadsheet may have put a byte-order mark before that,
// or a carriage return after it.
pub fn is_export(file: [u8]) -> Bool {
  line = file.cut('\n').0
  unmarked = line.strip_prefix("\u{feff}") else line
  (unmarked.strip_suffix("\r") else unmarked) == titles.join(",").bytes
}
