// The state of the editor, and what the user can do to it. It knows nothing about the screen.
part app/bridging, app/drawing, app/undo, app/wording

import ./alphabet
import ./bridges { Bridge, is_bridged, with_bridges }
import ./brush { Brush, Tool }
import ./design { Design }
import ./geometry { Rect, Spot }
import ./joins
import ./links
import ./necks { Width, max_width }
import ./preview { Pose }
import ./sheet { Sheet, same_paper_is_equal }
import ./survey { Survey }
import ./wording_layout { Fit }

const no_stamp = "There's no stamp for that. Try Latin letters, digits or & + - / . , : ! ? '"

pub type Mode =
  | drawing
  | typing_letters
  | typing_wording(Draft)
  | framing(Draft)
  | reviewing(proposal: Frozen<Proposal>, selected: Size)
  | out_of_bridges  // None is proposed, and Enter and Space do nothing until another key.
  | confirming_save
  | previewing(Pose)
  | helping

// The state is copied at each key, so its large parts are Frozen.
pub data App {
  survey: Frozen<Survey>,
  past: List<Frozen<Design>> = [],
  undone: List<Frozen<Design>> = [],
  mode: Mode = :drawing,
  brush: Brush = Brush {},
  cursor: Spot,
  is_close_up: Bool = false,
  // A message that lasts until the next key.
  notice: Text = "",
  // A message that lasts as long as its cause.
  warning: Text = "",
  // main saves the outlines when this is set.
  wants_cuts_saved: Bool = false,
  // How many islands and necks have been visited since the last change.
  visited: Size = 0,
}

// The cursor starts in the middle of the card's front.
pub fn App.new(take design: Design) -> App {
  cursor = Rect { ..design.sheet.bounds(), left: design.sheet.fold() }.center()
  App { survey: Frozen.of(Survey(design)), cursor }
}

pub fn App.design(self) -> read Design { @survey.design }
pub fn App.sheet(self) -> read Sheet { @survey.design.sheet }

// The cursor stops at the card's edge.
pub fn App.move_by(edit self, dx: Int, dy: Int) {
  @cursor = Rect.at(@cursor.moved(dx, dy), 1, 1).slid_into(@sheet().bounds()).center()
  if not @brush.trail.is_empty() { @brush.trail.push(@cursor) }
}

pub fn App.change_width(edit self, step: Int) {
  // A new width gets new bridges.
  claim if @design().width != (old self).design().width and @mode is :reviewing(proposal, _) {
    proposal.bridges == bridges.propose(@sheet(), @design().width)
  }

  width = Width.of(@design().width + step) else {
    @notice = "Bridges can be from 1 to {max_width} mm wide."
    return
  }

  @change_to(Design { ..@design(), width })
  if @mode is :reviewing(_, _) { @propose_bridges() }
}

pub fn App.toggle_perforation(edit self) {
  // Nothing that was drawn changes.
  claim @design()
    == Design { ..(old self).design(), is_perforated: not (old self).design().is_perforated }

  @change_to(Design { ..@design(), is_perforated: not @design().is_perforated })
}

// Moves the cursor to the next island or neck, and says what it is.
pub fn App.visit_next_fault(edit self) {
  (islands, thin_places) = (@survey.islands, @survey.necks)
  if islands.is_empty() and thin_places.is_empty() {
    @notice = "There are no islands or necks."
    return
  }

  @brush.trail.clear()
  at = @visited % (islands.size + thin_places.size)
  @visited += 1
  if islands.get(at) is some(island) {
    @cursor = island.first
    size = "{island.bounds.width()}×{island.bounds.height()} mm"
    @notice = "Island {at + 1} of {islands.size}: this piece, {size}, would drop out."
  } else {
    neck = at - islands.size
    @cursor = thin_places[neck].first
    @notice = "Neck {neck + 1} of {thin_places.size}: the paper here is under {@design().width} mm."
  }
}

// Asks first if the design isn't ready.
pub fn App.save_cuts(edit self) {
  if @survey.is_ready {
    @wants_cuts_saved = true
  } else if @survey.islands.is_empty() and @survey.necks.is_empty() {
    @notice = "There's no paper left to cut."
  } else {
    @mode = :confirming_save
  }
}

pub fn App.answer_save(edit self, is_confirmed: Bool) {
  @wants_cuts_saved = is_confirmed
  @mode = :drawing
}
