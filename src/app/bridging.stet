// Proposing bridges, choosing among them and taking them.
part of app

// The proposed bridges that haven't been taken. `mended` is the sheet as it would be with all of
// them.
pub data Proposal { bridges: List<Bridge>, mended: Sheet, percent_filled: Int }

fn Proposal.new(sheet: Sheet, take proposed: List<Bridge>) -> Proposal {
  claim result.bridges == proposed and is_bridged(result.mended, sheet, proposed)
  claim is_share_filled(result.percent_filled, sheet, result.mended)

  // There's a cut to divide by, since each bridge fills some that no other does.
  (cut, mended) = (sheet.cut_area(), with_bridges(sheet, proposed))
  percent_filled = (100 * (cut - mended.cut_area())).ceil_div(cut)
  Proposal { bridges: proposed, mended, percent_filled }
}

// Any proposal suits the design and the width as they are now. Once one of its bridges is taken, it
// may differ from what `b` would propose, since that bridge's twin stays.
pub spec fn App.has_sound_proposal(self) -> Bool {
  :reviewing(proposal, selected) = @mode else return true
  @sheet().fits_square(@design().width)
    and selected < proposal.bridges.size
    and are_full_width(proposal.bridges, @sheet(), @design().width)
    and is_bridged(proposal.mended, @sheet(), proposal.bridges)
    and holds_together(proposal.mended, @design().width)
    and is_share_filled(proposal.percent_filled, @sheet(), proposal.mended)
}

spec fn are_full_width(proposed: [Bridge], sheet: Sheet, width: Width) -> Bool {
  every bridge in proposed {
    every block in bridge.blocks { links.is_full_width(block, sheet.bounds(), width) }
  }
}

spec fn holds_together(sheet: Sheet, width: Width) -> Bool {
  joins.is_one_piece(sheet) and necks.find_gaps(sheet, width).is_empty()
}

// From `before` to `after`, the cut area shrinks by this share, rounded up to a whole percent.
spec fn is_share_filled(percent: Int, before: Sheet, after: Sheet) -> Bool {
  (cut, filled) = (before.cut_area(), before.cut_area() - after.cut_area())
  (percent - 1) * cut < 100 * filled <= percent * cut
}

// The couple has asked for bridges, and hasn't gone on to anything else.
pub spec fn App.is_bridging(self) -> Bool { @mode is :reviewing(_, _) | :out_of_bridges }

pub fn App.propose_bridges(edit self) {
  claim @survey == old @survey
  claim @has_sound_proposal()
  claim if @mode is :reviewing(proposal, _) {
    proposal.bridges == bridges.propose(@sheet(), @design().width)
  }

  @brush.trail.clear()
  @review(bridges.propose(@sheet(), @design().width), 0)
}

// Makes these bridges the proposal, with the one at `place` selected.
fn App.review(edit self, take proposed: List<Bridge>, place: Size) {
  claim @survey == old @survey
  claim if proposed.is_empty() {
    @mode is :out_of_bridges
  } else {
    @mode is :reviewing(proposal, selected)
      and proposal.bridges == proposed
      and selected == place % proposed.size
      and is_bridged(proposal.mended, @sheet(), proposed)
      and is_share_filled(proposal.percent_filled, @sheet(), proposal.mended)
  }

  if proposed.is_empty() {
    @mode = :out_of_bridges
  } else {
    @select(Frozen.of(Proposal(@sheet(), proposed)), place)
  }
}

// `place` goes round at the ends. The cursor follows, so that a close-up shows the bridge.
fn App.select(edit self, take proposal: Frozen<Proposal>, place: Int) {
  selected = place.floor_mod(proposal.bridges.size)
  @cursor = proposal.bridges[selected].focus(@sheet())
  @mode = :reviewing(proposal, selected)
}

pub fn App.step_through_bridges(edit self, step: Int) {
  :reviewing(proposal, selected) = copy @mode else return
  @select(proposal, selected + step)
}

pub fn App.take_selected_bridge(edit self) {
  // Just that bridge becomes paper, and nothing is cut away.
  claim if old @mode is :reviewing(proposal, selected) and selected < proposal.bridges.size {
    is_bridged(@sheet(), (old self).sheet(), [proposal.bridges[selected]])
  }

  // The others stay in the proposal as they were, and the next is selected.
  claim if old @mode is :reviewing(proposal, selected) and selected < proposal.bridges.size {
    if proposal.bridges.size == 1 {
      @mode is :out_of_bridges
    } else {
      @mode is :reviewing(rest, next)
        and rest.bridges == proposal.bridges[..selected] + proposal.bridges[selected + 1..]
        and next == if selected == rest.bridges.size { 0 } else { selected }
    }
  }

  // One at a time, in any order, they lead to the same ready card as all at once.
  claim if old @mode is :reviewing(proposal, _) and (old self).has_sound_proposal() {
    if @mode is :reviewing(rest, _) {
      rest.mended == proposal.mended
    } else {
      @sheet() == proposal.mended and @survey.is_ready
    }
  }

  claim if (old self).has_sound_proposal() { @has_sound_proposal() }

  :reviewing(proposal, selected) = copy @mode else return
  @lay_bridges([proposal.bridges[selected]])
  @review(proposal.bridges[..selected] + proposal.bridges[selected + 1..], selected)

  spec outcome = if @mode is :reviewing(left, _) { left.mended } else { @sheet() }
  prove if (old self).has_sound_proposal() { outcome == proposal.mended } by {
    same_paper_is_equal(outcome, proposal.mended)
  }
}

pub fn App.take_all_bridges(edit self) {
  // Just the bridges become paper, and nothing is cut away.
  claim if old @mode is :reviewing(proposal, _) {
    is_bridged(@sheet(), (old self).sheet(), proposal.bridges) and @mode is :out_of_bridges
  }

  // The card is then ready, and the share that was shown is the share that's filled.
  claim if old @mode is :reviewing(proposal, _) and (old self).has_sound_proposal() {
    @sheet() == proposal.mended
      and @survey.is_ready
      and is_share_filled(proposal.percent_filled, (old self).sheet(), @sheet())
  }

  claim @has_sound_proposal()

  :reviewing(proposal, _) = copy @mode else return
  @lay_bridges(proposal.bridges)
  @mode = :out_of_bridges

  prove if (old self).has_sound_proposal() { @sheet() == proposal.mended } by {
    same_paper_is_equal(@sheet(), proposal.mended)
  }
}

fn App.lay_bridges(edit self, taken: [Bridge]) {
  @change_to(Design { ..@design(), sheet: with_bridges(@sheet(), taken) })
}
