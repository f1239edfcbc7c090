// Drawing with the tools, and typing the line of letters that `t` cuts.
part of app

// This is more than the widest card can take in the smallest letters.
const max_line_length = 150

// Starts a drag, or uses the tool.
pub fn App.press(edit self) {
  if @brush.tool.is_dragged and @brush.trail.is_empty() { return @brush.trail.push(@cursor) }

  var changed = copy @design()
  @brush.apply(edit changed, @cursor)
  @brush.trail.clear()
  @change_to(changed)
}

// Taking up the letters starts a new line of them.
pub fn App.pick(edit self, tool: Tool) {
  @brush.pick(tool)
  if tool is :letters {
    @brush.text.clear()
    @mode = :typing_letters
  }
}

pub fn App.type_letters(edit self, typed: Str) {
  if @brush.text.char_count() + typed.char_count() > max_line_length {
    @notice = "That's too long for one line."
  } else if not alphabet.can_cut(typed) {
    @notice = no_stamp
  } else {
    @brush.text.add(typed)
  }
}
