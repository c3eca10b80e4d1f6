// The file that holds the plan.
import file_changes { Snapshot }
import ./plan { Plan }

pub type PlanFile {
  // What the file held when it was last read or written. If it holds anything else now, someone
  // else has changed it, and a save would erase their work.
  seen: Frozen<Snapshot>,
  // What the last save wrote, if it failed. It may have reached the file all the same.
  unconfirmed: Frozen<Snapshot>? = none,
  pub readonly saved: Frozen<Plan>,
}

// A file that's missing holds an empty plan, and isn't created until there's something to save.
pub fn PlanFile.open(path: Path) -> PlanFile {
  seen = file_changes.snapshot(path)
  saved = if seen.bytes is some(bytes) { Plan.from_json(bytes) } else { Plan.new() }
  PlanFile { seen: Frozen.of(seen), saved: Frozen.of(saved) }
}

pub fn PlanFile.save(edit self, path: Path, plan: Plan) {
  if @unconfirmed is some(attempt) {
    if file_changes.snapshot(path).bytes == attempt.bytes { @seen = attempt }
  } else if plan == @saved.value {
    return
  }

  text = plan.to_json()
  written = Frozen.of(Snapshot { bytes: copy text.bytes })
  @unconfirmed = written
  @seen.replace_if_unchanged(path, text)
  @unconfirmed = none
  @seen = written
  @saved = Frozen.of(plan)
}
