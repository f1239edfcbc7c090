// A design, with all that's wrong with it. The two are one value, so the findings are never stale.
import ./design { Design }
import ./geometry { Spot }
import ./joins { is_one_piece }
import ./necks
import ./perforation { Slit }
import ./pieces { Piece }
import ./sheet { Sheet, same_paper_is_equal }

pub type Survey {
  pub readonly design: Design,
  pub readonly islands: List<Piece>,
  pub readonly necks: List<Piece>,
  // The paper that's left once the islands have dropped out.
  pub readonly card: Sheet,
  // The paper in the necks. An island's own necks count once it's part of the card.
  pub readonly thin: Sheet,
  pub readonly is_ready: Bool,
  // There are none unless the design is perforated.
  pub readonly slits: List<Slit>,
}
  // A design that's marked ready is one connected piece of paper.
  claim if @is_ready { is_one_piece(@design.sheet) }
  // The slits cut no piece loose, so it comes off the cutter that way too.
  claim perforation.free_nothing(@design.sheet, @slits)
  // Nor do they leave paper that's thinner than the chosen width.
  claim perforation.keep_their_distance(@design.sheet, @slits, @design.width)
  claim if not @design.is_perforated { @slits.is_empty() }
  // One piece is marked ready just when it has no neck.
  claim if is_one_piece(@design.sheet) {
    @is_ready == necks.find_gaps(@design.sheet, @design.width).is_empty()
  }

pub fn Survey.new(take design: Design) -> Survey {
  claim result.design == design

  // Nothing but a neck keeps one piece from being ready.
  claim result.is_ready == (is_one_piece(design.sheet) and result.necks.is_empty())
  claim if is_one_piece(design.sheet) {
    result.card == design.sheet
      and result.islands.is_empty()
      and result.necks.is_empty() == necks.find_gaps(design.sheet, design.width).is_empty()
  }

  found = pieces.find(design.sheet)
  card_number = found.card()
  card =
    design.sheet.only(cell => found.numbers.get(cell) is some(number) and number == card_number)
  var islands = found.all
  if card_number is some(number) { _ = islands.remove(number) }

  prove if found.all.size == 1 { card == design.sheet } by {
    same_paper_is_equal(card, design.sheet)
  }

  thin = thin_part(card, design.width)
  thin_places = pieces.find(thin).all
  is_ready = found.all.size == 1 and thin_places.is_empty()
  slits = if design.is_perforated { perforation.slits(design.sheet, design.width) } else { [] }
  Survey { design, islands, necks: thin_places, card, thin, is_ready, slits }
}

fn thin_part(card: Sheet, width: necks.Width) -> Sheet {
  claim result.has_paper() == not necks.find_gaps(card, width).is_empty()

  var thin = Sheet.empty(card.width, card.height)
  gaps = necks.find_gaps(card, width)
  for at, gap in gaps {
    cells = gap.paper()
    for next, cell in cells {
      invariant every spot: Spot {
        thin.is_paper(spot)
          == (cells[..next].has(spot) or any done in gaps[..at] { done.crosses(spot) })
      }

      thin.set(cell, true)
    }
  }

  thin
}

// The verdict in a few words.
pub fn Survey.summary(self) -> Text {
  if @is_ready { return "ready" }

  var faults = List<Text>()
  if not @islands.is_empty() { faults.push(@islands.size.with_noun("island", "islands")) }
  if not @necks.is_empty() {
    faults.push(@necks.size.with_noun("thin neck", "thin necks"))
  }

  if faults.is_empty() { "no paper left" } else { faults.join(", ") }
}
