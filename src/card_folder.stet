// The folder that holds one card: its design, and the outlines for the cutter.
import io
import json
import ./design { DamagedWording, Design, NotACard, size_rule }
import ./survey { Survey }
import ./svg

pub data Failure { message: LogLine }

pub type CardFolder { path: Path }

pub fn CardFolder.new(take path: Path) -> CardFolder { CardFolder { path } }

pub fn CardFolder.design_file(self) -> Path { "{@path}/design.json" }
pub fn CardFolder.cuts_file(self) -> Path { "{@path}/cuts.svg" }

// Makes the folder if it's missing, and keeps out a second editor, which would save over this one.
pub fn CardFolder.lock(self) -> io.Lock {
  {
    io.make_folders(@path)
    io.lock("{@path}/", 0s)
  } catch e {
    if e.reason is :busy {
      fail Failure { message: "that card is already open somewhere else" }
    }

    fail Failure { message: "can't open the card's folder: {e}" }
  }
}

pub fn CardFolder.load(self) -> Design? {
  // A file that can't be read, or doesn't hold a card, isn't taken for a missing one.
  claim if succeeds {
    if result is none {
      io.read failed io.Error { reason: :missing, .. }
    } else {
      Design.from_json returned _
    }
  }

  bytes = io.read(@design_file()) catch e {
    if e.reason is :missing { return none }
    fail Failure { message: "can't read the design: {e}" }
  }

  Design.from_json(bytes) catch e {
    reason: LogLine = match e {
      json.Error(problem) => "{problem}"
      NotACard(_) => "its rows must be equal lines of # and dots, {size_rule}"
      DamagedWording(_) => "some wording's text, frame or cuts aren't as they were saved"
    }

    fail Failure { message: "design.json doesn't hold a card: {reason}" }
  }
}

pub fn CardFolder.save(self, design: Design) { io.save(@design_file(), design.to_json()) }

pub fn CardFolder.save_cuts(self, survey: Survey) { io.save(@cuts_file(), svg.document(survey)) }

// Whether there are saved outlines, and they aren't this design's.
pub fn CardFolder.has_stale_cuts(self, survey: Survey) -> Bool {
  saved = io.read(@cuts_file()) catch io.Error { reason: :missing, .. } { return false }
  saved != svg.document(survey).bytes
}
