// The state of the editor, and what the user can do to it. It knows nothing about the screen.
import ./bridges { Bridge, is_bridged }
import ./brush { Brush, Tool }
import ./design { Design }
import ./geometry { Rect, Spot }
import ./joins
import ./lettering
import ./links
import ./necks { Width, max_width }
import ./preview { Pose }
import ./sheet { Sheet, same_paper_is_equal }
import ./survey { Survey }
import ./typesetting { Fit }

// This is more than the widest card can take in the smallest letters.
const max_line_length = 150

// Line breaks don't count.
const max_wording_length = 150

const no_stamp = "There's no stamp for that. Try Latin letters, digits or & + - / . , : ! ? '"
const no_wording = "There's no wording here."

// Wording that isn't cut yet. Once its frame is open, that runs from `corner` to the cursor.
// `replaces` is the position among the design's wordings of the one that's being corrected.
pub data Draft { text: Text = "", corner: Spot? = none, replaces: Size? = none }

// Bridges that are on offer. `mended` is the sheet as it would be with all of them taken.
pub data Proposal { bridges: List<Bridge>, mended: Sheet, percent_filled: Int }

pub type Mode =
  | drawing
  | typing
  | typing_wording(Draft)
  | framing(Draft)
  | reviewing(proposal: Frozen<Proposal>, selected: Size)
  | out_of_bridges  // None is on offer, and Enter and Space do nothing until another key.
  | confirming_save
  | previewing(Pose)
  | helping

// The state is copied at each key, so its large parts are Frozen.
pub data App {
  survey: Frozen<Survey>,
  past: List<Frozen<Design>> = [],
  undone: List<Frozen<Design>> = [],
  mode: Mode = :drawing,
  brush: Brush = Brush {},
  cursor: Spot,
  is_close_up: Bool = false,
  // A message that lasts until the next key.
  notice: Text = "",
  // A message that lasts as long as its cause.
  warning: Text = "",
  // main saves the outlines when this is set.
  wants_cuts_saved: Bool = false,
  // How many islands and necks have been visited since the last change.
  visited: Size = 0,
}

// The cursor starts in the middle of the card's front.
pub fn App.new(take design: Design) -> App {
  cursor = Rect { ..design.sheet.bounds(), left: design.sheet.fold() }.center()
  App { survey: Frozen.of(Survey(design)), cursor }
}

pub fn App.design(self) -> read Design { @survey.design }
pub fn App.sheet(self) -> read Sheet { @survey.design.sheet }

// Any bridges on offer suit the design and the width as they are now, and not earlier ones.
pub spec fn App.has_fresh_offer(self) -> Bool {
  :reviewing(proposal, selected) = @mode else return true
  @sheet().fits_square(@design().width)
    and selected < proposal.bridges.size
    and are_full_width(proposal.bridges, @sheet(), @design().width)
    and is_bridged(proposal.mended, @sheet(), proposal.bridges)
    and holds_together(proposal.mended, @design().width)
    and is_share_filled(proposal.percent_filled, @sheet(), proposal.mended)
}

spec fn are_full_width(offered: [Bridge], sheet: Sheet, width: Width) -> Bool {
  every bridge in offered {
    every block in bridge.blocks { links.is_full_width(block, sheet.bounds(), width) }
  }
}

spec fn holds_together(sheet: Sheet, width: Width) -> Bool {
  joins.is_one_piece(sheet) and necks.find_gaps(sheet, width).is_empty()
}

// From `before` to `after`, the cut area shrinks by this share, rounded up to a whole percent.
spec fn is_share_filled(percent: Int, before: Sheet, after: Sheet) -> Bool {
  (cut, filled) = (before.cut_area(), before.cut_area() - after.cut_area())
  (percent - 1) * cut < 100 * filled <= percent * cut
}

// The couple has asked for bridges, and hasn't gone on to anything else.
pub spec fn App.is_bridging(self) -> Bool { @mode is :reviewing(_, _) | :out_of_bridges }

// The cursor stops at the card's edge.
pub fn App.move_by(edit self, dx: Int, dy: Int) {
  @cursor = Rect.at(@cursor.moved(dx, dy), 1, 1).slid_into(@sheet().bounds()).center()
  if not @brush.trail.is_empty() { @brush.trail.push(@cursor) }
}

// Starts a drag, or uses the tool.
pub fn App.press(edit self) {
  if @brush.tool.is_dragged and @brush.trail.is_empty() { return @brush.trail.push(@cursor) }

  var changed = copy @design()
  @brush.apply(edit changed, @cursor)
  @brush.trail.clear()
  @change_to(changed)
}

// Taking up the letters starts a new line of them.
pub fn App.pick(edit self, tool: Tool) {
  @brush.pick(tool)
  if tool is :letters {
    @brush.text.clear()
    @mode = :typing
  }
}

pub fn App.type_text(edit self, typed: Str) {
  if @brush.text.char_count() + typed.char_count() > max_line_length {
    @notice = "That's too long for one line."
  } else if not lettering.can_cut(typed) {
    @notice = no_stamp
  } else {
    @brush.text.add(typed)
  }
}

pub fn App.start_wording(edit self) {
  @brush.trail.clear()
  @mode = :typing_wording(Draft {})
}

pub fn App.correct_wording(edit self) {
  claim if @design().wording_at(@cursor) is some(at) {
    @mode is :typing_wording(draft)
      and draft.replaces == at
      and draft.text == @design().wordings[at].text
  }

  at = @design().wording_at(@cursor) else return @notice.add(no_wording)
  @brush.trail.clear()
  @mode = :typing_wording(Draft { text: @design().wordings[at].text, replaces: at })
}

pub fn App.remove_wording(edit self) {
  claim if (old self).design().wording_at(@cursor) is some(at) {
    @design().wordings
      == (old self).design().wordings[..at] + (old self).design().wordings[at + 1..]
  }

  claim @sheet().has_all_of((old self).sheet())
  claim @design().has_shapes_of((old self).design())

  at = @design().wording_at(@cursor) else return @notice.add(no_wording)
  var changed = copy @design()
  changed.remove_wording(at)
  @change_to(changed)
}

// What's typed may have line breaks.
pub fn App.type_wording(edit self, draft: Draft, typed: Str) {
  text = draft.text + typed
  if text.char_count() - text.count("\n") > max_wording_length {
    @notice = "Wording can have up to {max_wording_length} characters."
  } else if not typed.split('\n').all(line => lettering.can_cut(line)) {
    @notice = no_stamp
  } else {
    @mode = :typing_wording(Draft { ..draft, text })
  }
}

// A correction reopens its old frame.
pub fn App.end_typing(edit self, take draft: Draft) {
  if draft.text.is_blank() { return @notice.add("There's nothing to cut.") }
  if draft.replaces is some(at) {
    draft.corner = @design().wordings[at].first
    @cursor = @design().wordings[at].second
  }

  @mode = :framing(draft)
}

pub fn App.fit(self, text: Str, corner: Spot) -> Fit {
  typesetting.fit(text, Rect.between(corner, @cursor), @design().width)
}

// The design that the draft will be cut in.
pub fn App.design_under(self, draft: Draft) -> Design {
  var design = copy @design()
  if draft.replaces is some(at) { design.remove_wording(at) }
  design
}

// Opens the frame, or cuts the wording if it fits.
pub fn App.mark_corner(edit self, draft: Draft) {
  // Wording never cuts outside its frame, whether it's new or a correction.
  claim every cell: Spot {
    if (old self).sheet().is_paper(cell) and not @sheet().is_paper(cell) {
      draft.corner is some(corner) and Rect.between(corner, old @cursor).has(cell)
    }
  }

  // It never fills in what a shape has cut, or takes it for its own.
  claim @design().has_shapes_of((old self).design())

  corner = draft.corner else {
    @mode = :framing(Draft { ..draft, corner: @cursor })
    return
  }

  :fits(_, cells) = @fit(draft.text, corner) else return
  var changed = @design_under(draft)
  changed.cut_wording(draft.text, corner, @cursor, cells)
  @change_to(changed)
  @mode = :drawing
}

pub fn App.change_width(edit self, step: Int) {
  // A new width gets new bridges.
  claim if @design().width != (old self).design().width and @mode is :reviewing(proposal, _) {
    proposal.bridges == bridges.propose(@sheet(), @design().width)
  }

  width = Width.of(@design().width + step) else {
    @notice = "Bridges can be from 1 to {max_width} mm wide."
    return
  }

  @change_to(Design { ..@design(), width })
  if @mode is :reviewing(_, _) { @propose_bridges() }
}

pub fn App.toggle_perforation(edit self) {
  // Nothing that was drawn changes.
  claim @design()
    == Design { ..(old self).design(), is_perforated: not (old self).design().is_perforated }

  @change_to(Design { ..@design(), is_perforated: not @design().is_perforated })
}

// Moves the cursor to the next island or neck, and says what it is.
pub fn App.visit_next_fault(edit self) {
  (islands, thin_places) = (@survey.islands, @survey.necks)
  if islands.is_empty() and thin_places.is_empty() {
    @notice = "There are no islands or necks."
    return
  }

  @brush.trail.clear()
  at = @visited % (islands.size + thin_places.size)
  @visited += 1
  if islands.get(at) is some(island) {
    @cursor = island.first
    size = "{island.bounds.width()}×{island.bounds.height()} mm"
    @notice = "Island {at + 1} of {islands.size}: this piece, {size}, would drop out."
  } else {
    neck = at - islands.size
    @cursor = thin_places[neck].first
    @notice = "Neck {neck + 1} of {thin_places.size}: the paper here is under {@design().width} mm."
  }
}

pub fn App.propose_bridges(edit self) {
  claim @survey == old @survey
  claim @has_fresh_offer()
  claim if @mode is :reviewing(proposal, _) {
    proposal.bridges == bridges.propose(@sheet(), @design().width)
  }

  @brush.trail.clear()
  @offer(bridges.propose(@sheet(), @design().width), 0)
}

// If `selected` is just past the last bridge, the first is chosen.
fn App.offer(edit self, take offered: List<Bridge>, selected: Size) {
  claim @survey == old @survey
  claim if offered.is_empty() {
    @mode is :out_of_bridges
  } else {
    @mode is :reviewing(proposal, chosen)
      and proposal.bridges == offered
      and chosen == selected % offered.size
      and is_bridged(proposal.mended, @sheet(), offered)
      and is_share_filled(proposal.percent_filled, @sheet(), proposal.mended)
  }

  if offered.is_empty() {
    @mode = :out_of_bridges
    return
  }

  var mended = copy @sheet()
  for bridge in offered { bridge.lay(edit mended) }

  // There's a cut to divide by, since each bridge fills some that no other does.
  cut = @sheet().cut_area()
  percent_filled = (100 * (cut - mended.cut_area())).ceil_div(cut)
  @mode = :reviewing(Frozen.of(Proposal { bridges: offered, mended, percent_filled }), 0)
  @select_bridge(selected)
}

// Steps through the bridges on offer, going round at the ends.
pub fn App.select_bridge(edit self, step: Int) {
  :reviewing(proposal, selected) = @mode else return
  next = (selected + step).floor_mod(proposal.bridges.size)
  @cursor = proposal.bridges[next].focus(@sheet())
  @mode = :reviewing(proposal, next)
}

// Takes the selected bridge or all of them.
pub fn App.take_bridges(edit self, takes_all: Bool) {
  // Just what was chosen becomes paper, and nothing is cut away.
  claim if old @mode is :reviewing(proposal, selected) and selected < proposal.bridges.size {
    is_bridged(
      @sheet(),
      (old self).sheet(),
      if takes_all { proposal.bridges } else { [proposal.bridges[selected]] },
    )
  }

  // The others stay on offer as they were, and the next is chosen.
  claim if old @mode is :reviewing(proposal, selected) and selected < proposal.bridges.size {
    if takes_all or proposal.bridges.size == 1 {
      @mode is :out_of_bridges
    } else {
      @mode is :reviewing(rest, next)
        and rest.bridges == proposal.bridges[..selected] + proposal.bridges[selected + 1..]
        and next == if selected == rest.bridges.size { 0 } else { selected }
    }
  }

  // One at a time, in any order, they lead to the same card as all at once.
  claim if old @mode is :reviewing(proposal, _) and (old self).has_fresh_offer() {
    proposal.mended == if @mode is :reviewing(rest, _) { rest.mended } else { @sheet() }
  }

  // Once all of the bridges are taken, the card is ready.
  claim if old @mode is :reviewing(_, _)
      and (old self).has_fresh_offer()
      and @mode is :out_of_bridges {
    @survey.is_ready
  }

  // The share that was on offer is the share that taking all of the bridges fills.
  claim if takes_all and old @mode is :reviewing(proposal, _) and (old self).has_fresh_offer() {
    is_share_filled(proposal.percent_filled, (old self).sheet(), @sheet())
  }

  claim if (old self).has_fresh_offer() { @has_fresh_offer() }

  :reviewing(proposal, selected) = copy @mode else return
  var changed = copy @design()
  for at, bridge in proposal.bridges {
    invariant is_bridged(
      changed.sheet,
      @sheet(),
      if takes_all {
        proposal.bridges[..at]
      } else if selected < at {
        [proposal.bridges[selected]]
      } else {
        []
      },
    )

    if takes_all or at == selected { bridge.lay(edit changed.sheet) }
  }

  @change_to(changed)
  rest = if takes_all {
    []
  } else {
    proposal.bridges[..selected] + proposal.bridges[selected + 1..]
  }

  @offer(rest, selected)

  spec outcome = if @mode is :reviewing(left, _) { left.mended } else { @sheet() }
  prove if (old self).has_fresh_offer() { outcome == proposal.mended } by {
    same_paper_is_equal(outcome, proposal.mended)
  }
}

// Asks first if the design isn't ready.
pub fn App.save_cuts(edit self) {
  if @survey.is_ready {
    @wants_cuts_saved = true
  } else if @survey.islands.is_empty() and @survey.necks.is_empty() {
    @notice = "There's no paper left to cut."
  } else {
    @mode = :confirming_save
  }
}

pub fn App.answer_save(edit self, is_confirmed: Bool) {
  @wants_cuts_saved = is_confirmed
  @mode = :drawing
}

// Makes a change that can be undone.
fn App.change_to(edit self, take changed: Design) {
  claim @design() == changed and @mode == old @mode

  if changed == @design() { return }
  @past.push(Frozen.of(@design()))
  @undone.clear()
  @open(changed)
}

pub fn App.undo(edit self) {
  earlier = @past.pop() else return @notice.add("There's nothing to undo.")
  @undone.push(Frozen.of(@design()))
  @open(earlier.value)
}

pub fn App.redo(edit self) {
  later = @undone.pop() else return @notice.add("There's nothing to redo.")
  @past.push(Frozen.of(@design()))
  @open(later.value)
}

fn App.open(edit self, take design: Design) {
  @survey = Frozen.of(Survey(design))
  @visited = 0
}
