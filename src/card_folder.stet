// The folder that holds one card: its design, and the outlines for the cutter. This knows what has
// been saved and what may be written over. main only chooses when to save, and reports how it went.
import file_changes { Snapshot }
import io
import json
import ./design { CardSize, DamagedWording, Design, NotACard, size_rule }
import ./sheet { Sheet }
import ./survey { Survey }
import ./svg

pub data Failure { message: LogLine }

Failure is Shown {
  fn text(self) -> LogLine { @message }
}

// What this editor last read or wrote. `design` tells whether the drawing has changed since, and
// `file` whether design.json has. Neither follows from the other: a file that was read may be laid
// out in any way, and a new card has a design but no file.
type LastSaved { design: Design?, file: Snapshot }

const no_file = Snapshot { bytes: none }

// It's copied at each key, so its large parts are Frozen.
pub type CardFolder {
  path: Path,
  // The folder that was locked. Another may have taken its name since.
  locked: io.Stat? = none,
  last: Frozen<LastSaved> = Frozen.of(LastSaved { design: none, file: no_file }),
  // A write that fails may have replaced design.json or not, so until one works it may hold any of
  // these.
  unsure: List<Frozen<List<u8>>> = [],
  // The latest attempt to save the design failed, for whatever reason.
  has_failed: Bool = false,
}

pub fn CardFolder.new(take path: Path) -> CardFolder { CardFolder { path } }

pub fn CardFolder.design_file(self) -> Path { "{@path}/design.json" }
pub fn CardFolder.cuts_file(self) -> Path { "{@path}/cuts.svg" }

// Makes the folder if it's missing, and keeps out a second editor, which would save over this one.
pub fn CardFolder.lock(edit self) -> io.Lock {
  io.make_folders(@path) catch e { fail cant_open(e) }
  lock = lock_folder(@path)
  @locked = io.stat(@path) catch e { fail cant_open(e) }
  lock
}

fn lock_folder(path: Path) -> io.Lock {
  io.lock("{path}/", 0s) catch e { fail cant_open(e) }
}

fn cant_open(error: io.Error) -> Failure {
  if error.reason is :busy {
    return Failure { message: "that card is already open somewhere else" }
  }

  Failure { message: "can't open the card's folder: {error}" }
}

pub fn CardFolder.load(edit self) -> Design? {
  // A file that can't be read, or doesn't hold a card, isn't taken for a missing one.
  claim if succeeds {
    if result is none {
      io.read failed io.Error { reason: :missing, .. }
    } else {
      Design.from_json returned _
    }
  }

  bytes = io.read(@design_file()) catch e {
    if e.reason is :missing { return none }
    fail Failure { message: "can't read the design: {e}" }
  }

  design = Design.from_json(bytes) catch e {
    reason: LogLine = match e {
      json.Error(problem) => "{problem}"
      NotACard(_) => "its rows must be equal lines of # and dots, {size_rule}"
      DamagedWording(_) => "some wording's text, frame or cuts aren't as they were saved"
    }

    fail Failure { message: "design.json doesn't hold a card: {reason}" }
  }

  @last = Frozen.of(LastSaved { design, file: Snapshot { bytes } })
  design
}

// A new card counts as saved until it's changed, so an untouched one leaves no design.json.
pub fn CardFolder.start_uncut(edit self, size: CardSize) -> Design {
  design = Design { sheet: Sheet.new(size.width, size.height) }
  @last = Frozen.of(LastSaved { design, file: no_file })
  design
}

// This doesn't look at the disk, so it's cheap to ask often.
pub fn CardFolder.needs_save(self, design: Design) -> Bool { @has_failed or @last.design != design }

pub fn CardFolder.save(edit self, design: Design) {
  // Nothing is written but over a file that's missing or ours.
  claim never uses files except [files.read, io.lock, Snapshot.replace_if_unchanged]
  claim before Snapshot.replace_if_unchanged(found, _, _, _) {
    (old self).is_ours_or_missing(found)
  }

  // The design is only taken to be saved already after a look at the file.
  claim if succeeds {
    Snapshot.replace_if_unchanged returned _
      or ((old @last).design == design
        and last file_changes.snapshot returned found
        and found == (old @last).file)
  }

  claim @has_failed == fails

  @has_failed = true
  found = file_changes.snapshot(@design_file())
  if @last.design != design or @last.file != found { @write_over(found, design) }
  @has_failed = false
}

fn CardFolder.write_over(edit self, found: Snapshot, design: Design) {
  _lock = @prepare_to_write(found)
  bytes = design.to_json().into_bytes()
  found.replace_if_unchanged(@design_file(), bytes) catch e {
    if e.reason is :changed { fail has_changed }
    @unsure.retain(ours => found.bytes == ours.value)
    @unsure.push(Frozen.of(bytes))
    fail e
  }

  @last = Frozen.of(LastSaved { design, file: Snapshot { bytes } })
  @unsure.clear()
}

pub fn CardFolder.save_cuts(self, survey: Survey) {
  claim never uses files except [files.read, io.lock, io.save]
  claim before io.save(_, _, _) {
    last file_changes.snapshot returned found and @is_ours_or_missing(found)
  }

  // This can be slow, so it comes before the look at design.json.
  document = svg.document(survey)
  _lock = @prepare_to_write(file_changes.snapshot(@design_file()))
  io.save(@cuts_file(), document)
}

// Saving over this design.json would lose nothing that anything else has put there.
spec fn CardFolder.is_ours_or_missing(self, found: Snapshot) -> Bool {
  found.bytes is none or found == @last.file or any ours in @unsure { found.bytes == ours.value }
}

const has_changed = Failure { message: "the file design.json has changed outside this editor" }

// Fails unless the folder is ours to write in. `found` is its design.json, and any lock that's
// returned has to be held until the write is over.
fn CardFolder.prepare_to_write(self, found: Snapshot) -> io.Lock? {
  if found.bytes is some(bytes)
      and found != @last.file
      and not @unsure.any(ours => ours.value == bytes) {
    fail has_changed
  }

  // Another folder of this name may have an editor of its own, even before it has a design.
  if io.stat(@path) is some(folder) and @locked is some(locked) and folder.is_same_file(locked) {
    return none
  }

  lock_folder(@path)
}

// Whether there are saved outlines, and they aren't this design's.
pub fn CardFolder.has_stale_cuts(self, survey: Survey) -> Bool {
  saved = io.read(@cuts_file()) catch io.Error { reason: :missing, .. } { return false }
  saved != svg.document(survey).bytes
}
