// Proposing bridges, choosing among them and taking them.
part of app

// Bridges that are on offer. `mended` is the sheet as it would be with all of them taken.
pub data Proposal { bridges: List<Bridge>, mended: Sheet, percent_filled: Int }

// Any bridges on offer suit the design and the width as they are now, and not earlier ones.
pub spec fn App.has_fresh_offer(self) -> Bool {
  :reviewing(proposal, selected) = @mode else return true
  @sheet().fits_square(@design().width)
    and selected < proposal.bridges.size
    and are_full_width(proposal.bridges, @sheet(), @design().width)
    and is_bridged(proposal.mended, @sheet(), proposal.bridges)
    and holds_together(proposal.mended, @design().width)
    and is_share_filled(proposal.percent_filled, @sheet(), proposal.mended)
}

spec fn are_full_width(offered: [Bridge], sheet: Sheet, width: Width) -> Bool {
  every bridge in offered {
    every block in bridge.blocks { links.is_full_width(block, sheet.bounds(), width) }
  }
}

spec fn holds_together(sheet: Sheet, width: Width) -> Bool {
  joins.is_one_piece(sheet) and necks.find_gaps(sheet, width).is_empty()
}

// From `before` to `after`, the cut area shrinks by this share, rounded up to a whole percent.
spec fn is_share_filled(percent: Int, before: Sheet, after: Sheet) -> Bool {
  (cut, filled) = (before.cut_area(), before.cut_area() - after.cut_area())
  (percent - 1) * cut < 100 * filled <= percent * cut
}

// The couple has asked for bridges, and hasn't gone on to anything else.
pub spec fn App.is_bridging(self) -> Bool { @mode is :reviewing(_, _) | :out_of_bridges }

pub fn App.propose_bridges(edit self) {
  claim @survey == old @survey
  claim @has_fresh_offer()
  claim if @mode is :reviewing(proposal, _) {
    proposal.bridges == bridges.propose(@sheet(), @design().width)
  }

  @brush.trail.clear()
  @offer(bridges.propose(@sheet(), @design().width), 0)
}

// If `selected` is just past the last bridge, the first is chosen.
fn App.offer(edit self, take offered: List<Bridge>, selected: Size) {
  claim @survey == old @survey
  claim if offered.is_empty() {
    @mode is :out_of_bridges
  } else {
    @mode is :reviewing(proposal, chosen)
      and proposal.bridges == offered
      and chosen == selected % offered.size
      and is_bridged(proposal.mended, @sheet(), offered)
      and is_share_filled(proposal.percent_filled, @sheet(), proposal.mended)
  }

  if offered.is_empty() {
    @mode = :out_of_bridges
    return
  }

  var mended = copy @sheet()
  for bridge in offered { bridge.lay(edit mended) }

  // There's a cut to divide by, since each bridge fills some that no other does.
  cut = @sheet().cut_area()
  percent_filled = (100 * (cut - mended.cut_area())).ceil_div(cut)
  @mode = :reviewing(Frozen.of(Proposal { bridges: offered, mended, percent_filled }), 0)
  @select_bridge(selected)
}

// Steps through the bridges on offer, going round at the ends.
pub fn App.select_bridge(edit self, step: Int) {
  :reviewing(proposal, selected) = @mode else return
  next = (selected + step).floor_mod(proposal.bridges.size)
  @cursor = proposal.bridges[next].focus(@sheet())
  @mode = :reviewing(proposal, next)
}

// Takes the selected bridge or all of them.
pub fn App.take_bridges(edit self, takes_all: Bool) {
  // Just what was chosen becomes paper, and nothing is cut away.
  claim if old @mode is :reviewing(proposal, selected) and selected < proposal.bridges.size {
    is_bridged(
      @sheet(),
      (old self).sheet(),
      if takes_all { proposal.bridges } else { [proposal.bridges[selected]] },
    )
  }

  // The others stay on offer as they were, and the next is chosen.
  claim if old @mode is :reviewing(proposal, selected) and selected < proposal.bridges.size {
    if takes_all or proposal.bridges.size == 1 {
      @mode is :out_of_bridges
    } else {
      @mode is :reviewing(rest, next)
        and rest.bridges == proposal.bridges[..selected] + proposal.bridges[selected + 1..]
        and next == if selected == rest.bridges.size { 0 } else { selected }
    }
  }

  // One at a time, in any order, they lead to the same card as all at once.
  claim if old @mode is :reviewing(proposal, _) and (old self).has_fresh_offer() {
    proposal.mended == if @mode is :reviewing(rest, _) { rest.mended } else { @sheet() }
  }

  // Once all of the bridges are taken, the card is ready.
  claim if old @mode is :reviewing(_, _)
      and (old self).has_fresh_offer()
      and @mode is :out_of_bridges {
    @survey.is_ready
  }

  // The share that was on offer is the share that taking all of the bridges fills.
  claim if takes_all and old @mode is :reviewing(proposal, _) and (old self).has_fresh_offer() {
    is_share_filled(proposal.percent_filled, (old self).sheet(), @sheet())
  }

  claim if (old self).has_fresh_offer() { @has_fresh_offer() }

  :reviewing(proposal, selected) = copy @mode else return
  var changed = copy @design()
  for at, bridge in proposal.bridges {
    invariant is_bridged(
      changed.sheet,
      @sheet(),
      if takes_all {
        proposal.bridges[..at]
      } else if selected < at {
        [proposal.bridges[selected]]
      } else {
        []
      },
    )

    if takes_all or at == selected { bridge.lay(edit changed.sheet) }
  }

  @change_to(changed)
  rest = if takes_all {
    []
  } else {
    proposal.bridges[..selected] + proposal.bridges[selected + 1..]
  }

  @offer(rest, selected)

  spec outcome = if @mode is :reviewing(left, _) { left.mended } else { @sheet() }
  prove if (old self).has_fresh_offer() { outcome == proposal.mended } by {
    same_paper_is_equal(outcome, proposal.mended)
  }
}
