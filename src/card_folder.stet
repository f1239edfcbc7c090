// The folder that holds one card: its design, and the outlines for the cutter.
import file_changes { Snapshot }
import io
import json
import ./design { DamagedWording, Design, NotACard, size_rule }
import ./survey { Survey }
import ./svg

pub data Failure { message: LogLine }

Failure is Shown {
  fn text(self) -> LogLine { @message }
}

// It's copied at each key, so the files' contents are Frozen.
pub type CardFolder {
  path: Path,
  // The folder that was locked. Another may have taken its name since.
  locked: io.Stat? = none,
  // What this editor last read from design.json or wrote to it, or none if it's done neither.
  last: Frozen<List<u8>>? = none,
  // A save that fails may have replaced the file or not, so until one works it may hold any of
  // these.
  unsure: List<Frozen<List<u8>>> = [],
}

pub fn CardFolder.new(take path: Path) -> CardFolder { CardFolder { path } }

pub fn CardFolder.design_file(self) -> Path { "{@path}/design.json" }
pub fn CardFolder.cuts_file(self) -> Path { "{@path}/cuts.svg" }

// Makes the folder if it's missing, and keeps out a second editor, which would save over this one.
pub fn CardFolder.lock(edit self) -> io.Lock {
  io.make_folders(@path) catch e { fail cant_open(e) }
  lock = lock_folder(@path)
  @locked = io.stat(@path) catch e { fail cant_open(e) }
  lock
}

fn lock_folder(path: Path) -> io.Lock {
  io.lock("{path}/", 0s) catch e { fail cant_open(e) }
}

fn cant_open(error: io.Error) -> Failure {
  if error.reason is :busy {
    return Failure { message: "that card is already open somewhere else" }
  }

  Failure { message: "can't open the card's folder: {error}" }
}

// Another folder of this name may have an editor of its own, even before it has a design. So it's
// locked for as long as a save takes.
fn CardFolder.lock_if_replaced(self) -> io.Lock? {
  if io.stat(@path) is some(found) and @locked is some(locked) and found.is_same_file(locked) {
    return none
  }

  lock_folder(@path)
}

pub fn CardFolder.load(edit self) -> Design? {
  // A file that can't be read, or doesn't hold a card, isn't taken for a missing one.
  claim if succeeds {
    if result is none {
      io.read failed io.Error { reason: :missing, .. }
    } else {
      Design.from_json returned _
    }
  }

  bytes = io.read(@design_file()) catch e {
    if e.reason is :missing { return none }
    fail Failure { message: "can't read the design: {e}" }
  }

  @last = Frozen.of(bytes)
  Design.from_json(bytes) catch e {
    reason: LogLine = match e {
      json.Error(problem) => "{problem}"
      NotACard(_) => "its rows must be equal lines of # and dots, {size_rule}"
      DamagedWording(_) => "some wording's text, frame or cuts aren't as they were saved"
    }

    fail Failure { message: "design.json doesn't hold a card: {reason}" }
  }
}

// Whether design.json holds what this editor last read or wrote, or is still missing.
pub fn CardFolder.is_as_left(self) -> Bool {
  found = file_changes.snapshot(@design_file()).bytes else return @last is none
  @last is some(last) and last.value == found
}

// Saving over this would lose nothing that anything else has put there.
fn CardFolder.may_replace(self, found: Snapshot) -> Bool {
  bytes = found.bytes else return true
  (@last is some(last) and last.value == bytes) or @unsure.any(ours => ours.value == bytes)
}

const has_changed = Failure { message: "the file design.json has changed outside this editor" }

pub fn CardFolder.save(edit self, design: Design) {
  // Nothing is written but over a file that's missing or ours.
  claim never uses files except [files.read, io.lock, Snapshot.replace_if_unchanged]
  claim before Snapshot.replace_if_unchanged(found, _, _, _) { (old self).may_replace(found) }
  claim if succeeds { Snapshot.replace_if_unchanged returned _ }

  found = file_changes.snapshot(@design_file())
  if not @may_replace(found) { fail has_changed }
  _lock = @lock_if_replaced()

  bytes = Frozen.of(design.to_json().into_bytes())
  found.replace_if_unchanged(@design_file(), bytes.value) catch e {
    if e.reason is :changed { fail has_changed }
    @unsure.retain(ours => found.bytes == ours.value)
    @unsure.push(bytes)
    fail e
  }

  (@last, @unsure) = (bytes, [])
}

pub fn CardFolder.save_cuts(self, survey: Survey) {
  claim never uses files except [files.read, io.lock, io.save]
  claim before io.save(_, _, _) {
    last file_changes.snapshot returned found and @may_replace(found)
  }

  // This can be slow, so it comes before the look at design.json.
  document = svg.document(survey)
  if not @may_replace(file_changes.snapshot(@design_file())) { fail has_changed }
  _lock = @lock_if_replaced()
  io.save(@cuts_file(), document)
}

// Whether there are saved outlines, and they aren't this design's.
pub fn CardFolder.has_stale_cuts(self, survey: Survey) -> Bool {
  saved = io.read(@cuts_file()) catch io.Error { reason: :missing, .. } { return false }
  saved != svg.document(survey).bytes
}
