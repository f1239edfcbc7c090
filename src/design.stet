// What the couple has drawn and chosen.
import ./necks { Width, max_width }
import ./sheet { Sheet }

const usual_width = 2

// `width` is the least width of a neck or a bridge.
pub data Design { sheet: Sheet, width: Width = usual_width }
