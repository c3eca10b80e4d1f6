// The file that an export is written to.
import file_details { resolve_link }
import io
import system
import unicode
import ./ledger { Ledger }

pub data Refusal { reason: Text }

// Writes the whole text under the name as it was typed, in place of any file that's there, unless
// the treasurer's figures would be lost with it.
pub fn save(name: Str, text: Str, plan_path: Path) fails Refusal {
  claim before io.save(target, bytes) {
    bytes == text.bytes and check_replaceable(target, plan_path) returned _
  }

  claim if succeeds { io.save returned _ }

  if unicode.trim(name).is_empty() { fail Refusal { reason: "A name can't be blank." } }

  path = system.any_path(name)
  {
    check_replaceable(path, plan_path)
    io.save(path, text)
  } catch io.Error(failure) {
    fail Refusal { reason: "Can't write {failure}." }
  }
}

fn check_replaceable(path: Path, plan_path: Path) {
  claim if succeeds { lead_to_one_file(path, plan_path) returned false }

  if lead_to_one_file(path, plan_path) {
    fail Refusal { reason: "That's the file that your figures are kept in. Choose another name." }
  }

  // A device would be written directly, and not replaced.
  found = io.stat(path) else return
  if found.kind is not :file {
    fail Refusal { reason: "That's a folder, a pipe or a device." }
  }

  if is_plan(io.read(path)) {
    fail Refusal { reason: "That file holds another plan's figures. Choose another name." }
  }
}

fn is_plan(contents: [u8]) -> Bool {
  _ = Ledger.from_json(contents) catch _ { return false }
  true
}

// `is_same_file` alone would miss a file that isn't there yet, as a plan's isn't until it's saved.
fn lead_to_one_file(a: Path, b: Path) -> Bool {
  io.is_same_file(a, b) or io.is_within(resolve_link(a), resolve_link(b))
}
