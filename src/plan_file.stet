// Reading and saving the file that holds the ledger. What's in it is up to file_format.stet.
import file_changes { Snapshot }
import io
import ./file_format
import ./ledger { Ledger }
import ./plan { Plan }

pub type PlanFile {
  // What the file held when it was last read or written. If it holds anything else now, someone
  // else has changed it, and a save would erase their work.
  seen: Frozen<Snapshot>,
  // What the last save wrote, if it failed. It may have reached the file all the same.
  unconfirmed: Frozen<Snapshot>? = none,
  pub readonly saved: Frozen<Ledger>,
}

// A file that's missing holds an empty plan, and isn't created until there's something to save.
pub fn PlanFile.open(path: Path) -> PlanFile {
  seen = file_changes.snapshot(path)
  saved = if seen.bytes is some(bytes) { file_format.decode(bytes) } else { Ledger.new(Plan.new()) }
  PlanFile { seen: Frozen.of(seen), saved: Frozen.of(saved) }
}

// Why the file couldn't be saved or checked. `changed` means that something else has changed or
// removed it.
pub type Trouble = changed | disk(io.Error)

fn Trouble.of(take failure: io.Error) -> Trouble {
  if failure.reason is :changed { :changed } else { :disk(failure) }
}

pub fn Trouble.message(self) -> Text {
  match self {
    :changed => "something else has changed the file"
    :disk(failure) => "{failure}"
  }
}

spec fn knows(file: PlanFile, contents: Snapshot) -> Bool {
  contents.bytes == file.seen.bytes
    or (file.unconfirmed is some(attempt) and contents.bytes == attempt.bytes)
}

pub fn PlanFile.save(edit self, path: Path, ledger: Ledger) fails Trouble {
  // It only writes this ledger, and only over what it had read or written before.
  claim before Snapshot.replace_if_unchanged(expected, _, bytes) {
    bytes == file_format.encode(ledger).bytes and knows(old self, expected)
  }

  // It never comes to take someone else's change for its own.
  claim knows(old self, @seen) or @seen.bytes == file_format.encode(ledger).bytes
  claim if @unconfirmed is some(attempt) {
    knows(old self, attempt) or attempt.bytes == file_format.encode(ledger).bytes
  }

  // It only succeeds without writing if the file is known to have this ledger already.
  claim if succeeds {
    Snapshot.replace_if_unchanged returned _
      or (old @unconfirmed is none and ledger == old @saved.value)
  }

  claim if succeeds {
    @unconfirmed is none and @saved.value == ledger
  } else {
    identical(@saved, old @saved)
  }

  if @unconfirmed is some(attempt) {
    found = file_changes.snapshot(path) catch e { fail Trouble.of(e) }
    if found.bytes == attempt.bytes { @seen = attempt }
  } else if ledger == @saved.value {
    return
  }

  text = file_format.encode(ledger)
  written = Frozen.of(Snapshot { bytes: copy text.bytes })
  @unconfirmed = written
  @seen.replace_if_unchanged(path, text) catch e { fail Trouble.of(e) }
  @unconfirmed = none
  @seen = written
  @saved = Frozen.of(ledger)
}

// Fails if something else has changed or removed the file since it was last read or written.
pub fn PlanFile.check_unchanged(self, path: Path) fails Trouble {
  claim if succeeds {
    any file_changes.snapshot(_, _) returned found { knows(self, found) }
  }

  now = file_changes.snapshot(path) catch e { fail Trouble.of(e) }
  is_own_attempt = @unconfirmed is some(attempt) and now.bytes == attempt.bytes
  if now.bytes != @seen.bytes and not is_own_attempt { fail Trouble.changed }
}
