// Typing, framing, correcting and removing wording.
part of app

// Line breaks don't count.
const max_wording_length = 150

const no_wording = "There's no wording here."

// Wording that isn't cut yet. Once its frame is open, that runs from `corner` to the cursor.
// `replaces` is the position among the design's wordings of the one that's being corrected.
pub data Draft { text: Text = "", corner: Spot? = none, replaces: Size? = none }

pub fn App.start_wording(edit self) {
  @brush.trail.clear()
  @mode = :typing_wording(Draft {})
}

// What's typed may have line breaks.
pub fn App.type_wording(edit self, draft: Draft, typed: Str) {
  text = draft.text + typed
  if text.char_count() - text.count("\n") > max_wording_length {
    @notice = "Wording can have up to {max_wording_length} characters."
  } else if not typed.split('\n').all(line => alphabet.can_cut(line)) {
    @notice = no_stamp
  } else {
    @mode = :typing_wording(Draft { ..draft, text })
  }
}

// A correction reopens its old frame.
pub fn App.end_typing(edit self, take draft: Draft) {
  if draft.text.is_blank() { return @notice.add("There's nothing to cut.") }
  if draft.replaces is some(at) {
    draft.corner = @design().wordings[at].first
    @cursor = @design().wordings[at].second
  }

  @mode = :framing(draft)
}

pub fn App.fit(self, text: Str, corner: Spot) -> Fit {
  wording_layout.fit(text, Rect.between(corner, @cursor), @design().width)
}

// The design that the draft will be cut in.
pub fn App.design_under(self, draft: Draft) -> Design {
  var design = copy @design()
  if draft.replaces is some(at) { design.remove_wording(at) }
  design
}

// Opens the frame, or cuts the wording if it fits.
pub fn App.mark_corner(edit self, draft: Draft) {
  // Wording never cuts outside its frame, whether it's new or a correction.
  claim every cell: Spot {
    if (old self).sheet().is_paper(cell) and not @sheet().is_paper(cell) {
      draft.corner is some(corner) and Rect.between(corner, old @cursor).has(cell)
    }
  }

  // It never fills in what a shape has cut, or takes it for its own.
  claim @design().has_shapes_of((old self).design())

  corner = draft.corner else {
    @mode = :framing(Draft { ..draft, corner: @cursor })
    return
  }

  :fits(_, cells) = @fit(draft.text, corner) else return
  var changed = @design_under(draft)
  changed.cut_wording(draft.text, corner, @cursor, cells)
  @change_to(changed)
  @mode = :drawing
}

pub fn App.correct_wording(edit self) {
  claim if @design().wording_at(@cursor) is some(at) {
    @mode is :typing_wording(draft)
      and draft.replaces == at
      and draft.text == @design().wordings[at].text
  }

  at = @design().wording_at(@cursor) else return @notice.add(no_wording)
  @brush.trail.clear()
  @mode = :typing_wording(Draft { text: @design().wordings[at].text, replaces: at })
}

pub fn App.remove_wording(edit self) {
  claim if (old self).design().wording_at(@cursor) is some(at) {
    @design().wordings
      == (old self).design().wordings[..at] + (old self).design().wordings[at + 1..]
  }

  claim @sheet().has_all_of((old self).sheet())
  claim @design().has_shapes_of((old self).design())

  at = @design().wording_at(@cursor) else return @notice.add(no_wording)
  var changed = copy @design()
  changed.remove_wording(at)
  @change_to(changed)
}
