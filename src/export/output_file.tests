import system { FakeDisk }
import ../test_helpers/exports { titles }

with Fs, Disk, FileInfo, FileControl = FakeDisk.new()

const byte_order_mark = "\u{feff}"

// Each way that an earlier export's first line may be spelled, without its line feed.
const first_lines: List<Text> = [
  titles,
  "{titles}\r",
  "{byte_order_mark}{titles}",
  "{byte_order_mark}{titles}\r",
]

fn expect_only_exports_replaced(contents: [u8]) {
  is_replaceable = contents.is_empty()
    or first_lines.any(line => contents == line or contents.starts_with("{line}\n"))

  Fs.files["out"] = copy contents
  if is_replaceable {
    expect save("out", "new", "plan.json") succeeds
    expect Fs.files["out"] == "new"
  } else {
    expect save("out", "new", "plan.json") fails Refusal.not_an_export
    expect Fs.files["out"] == contents
  }
}

test "of the files that are nearly exports, just the real ones are replaced" {
  pieces = List.filled_by(each(0..=4), _ => each(titles, byte_order_mark, "\r", "\n", " "))
  expect_only_exports_replaced(pieces.join(""))
}

test "any byte that's changed in an export's first line keeps it from being replaced" (byte: u8) {
  var contents = copy "{titles}\nQ1,Alpha,900.00,0.00\n".bytes
  contents[each(0..=titles.size)] = byte
  expect_only_exports_replaced(contents)
}

test "it's only the first line that counts, whatever bytes there are" (rest: List<u8>) {
  expect_only_exports_replaced(concat([each("", "{titles}\n"), rest]))
}
