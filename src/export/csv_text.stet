// A period's charges, as the CSV that the bookkeeper gets.
import csv
import ../books { Books }
import ../charge_rows

const titles: List<Text> = ["Period", "Project", "Allocated", "Uncovered"]

pub fn to_csv(period: Str, books: Books) -> Text {
  var file = csv.Writer.for_programs(',', line_ending: :lf)
  file.write_row(titles)
  for row in charge_rows.of_period(books) {
    file.write_row([period, row.name, row.charge.allocated.text(), row.charge.uncovered.text()])
  }

  file.take_text()
}

// An export is known by its first line. A spreadsheet may have put a byte-order mark before that,
// or a carriage return after it.
pub fn is_export(file: [u8]) -> Bool {
  line = file.cut('\n').0
  unmarked = line.strip_prefix("\u{feff}") else line
  (unmarked.strip_suffix("\r") else unmarked) == titles.join(",").bytes
}
