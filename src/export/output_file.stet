// The file that an export is written to.
import file_details { resolve_link }
import io
import system
import unicode
import ./csv_text { is_export }
import ./refusal { Refusal }

// Writes the whole text under the name as it was typed.
pub fn save(name: Str, text: Str, plan_path: Path) fails Refusal {
  claim before io.update(target, _, _, _) { check_path(target, plan_path) returned _ }
  claim if succeeds { io.update returned _ }

  if unicode.trim(name).is_empty() { fail Refusal.blank_name }

  path = system.any_path(name)
  {
    check_path(path, plan_path)

    // If the file changes before it has been replaced, this looks at it again.
    io.update(path, had => {
      claim succeeds
        == (had is none or (had is some(bytes) and (bytes.is_empty() or is_export(bytes))))
      claim if succeeds { result == text.bytes }

      if had is some(bytes) and not bytes.is_empty() and not is_export(bytes) {
        fail Refusal.not_an_export
      }

      copy text.bytes
    })
  } catch io.Error(failure) {
    fail Refusal.write_failed(failure)
  }
}

fn check_path(path: Path, plan_path: Path) {
  claim if succeeds { lead_to_one_file(path, plan_path) returned false }

  if lead_to_one_file(path, plan_path) { fail Refusal.is_the_plan }

  found = io.stat(path) else return
  if found.kind is not :file { fail Refusal.not_a_file }
}

// `is_same_file` alone would miss a file that isn't there yet, as a plan's isn't until it's saved.
fn lead_to_one_file(a: Path, b: Path) -> Bool {
  io.is_same_file(a, b) or io.is_within(resolve_link(a), resolve_link(b))
}
