// What each key does.
import extra/term_ui as ui
import extra/tui { Key, Mods }
import ./app { App, Draft }
import ./brush { Tool }
import ./preview { Pose }

// How far the cursor goes with Shift, in millimeters.
const stride = 5

pub const help = """
  arrows, hjkl  move 1 mm, or 5 mm with Shift
  1 to 9        take up a tool
  space, enter  cut, or start and finish a shape (esc gives it up)
  + -           change the tool's size
  o r           choose and turn the ornament, which lace repeats
  t             type a line of letters
  w             type wording, and cut it to fit a frame
  e d           correct or remove the wording that the cursor is in
  m x           mirror across the fold, and put paper back instead of cutting
  f             perforate the fold, or leave it whole
  u U           undo and redo
  z             switch between the whole card and a close-up
  n             go to the next island (red) or thin neck (amber)
  [ ]           change the least width of necks and bridges
  b             propose bridges
  p s           preview the card open and closed, and save the outlines
  q             quit. The design is saved as you draw

  You see the outside of the open card, so its front is on the right.
  """

table direction(key: Key) -> (Int, Int)? {
  :left or :char('h' | 'H')  => (-1, 0)
  :down or :char('j' | 'J')  => (0, 1)
  :up or :char('k' | 'K')    => (0, -1)
  :right or :char('l' | 'L') => (1, 0)
  else                       => none
}

// The event asks for bridges, or is one that mustn't leave them: any key but Esc and b while some
// are proposed, and Enter, Space or a paste even once there are none.
spec fn is_for_bridges(app: App, event: tui.Event) -> Bool {
  :key(key, :plain | :shift) = event else return app.is_bridging()
  match key {
    :char(' ') | :enter => app.is_bridging()
    :char('b') => app.mode is :drawing | :out_of_bridges
    :escape => false
    else => app.mode is :reviewing(_, _)
  }
}

// Returns false for a key with Ctrl or Alt, so that Ctrl-C, Ctrl-L and Ctrl-Z work as usual.
pub fn handle(edit app: App, event: tui.Event) -> Bool {
  claim if (old app).has_sound_proposal() { app.has_sound_proposal() }

  // Asking for bridges, choosing them, taking them and changing their width never cuts paper away,
  // and never leads back to drawing. So no number of Enters or Spaces after them can cut.
  claim if is_for_bridges(old app, event) {
    app.is_bridging() and app.sheet().has_all_of((old app).sheet())
  }

  if event is :paste(text) and app.mode is :typing_letters { app.type_letters(text.trim()) }
  if event is :paste(text) and app.mode is :typing_wording(draft) {
    app.type_wording(draft, text.replace("\r\n", "\n").replace("\r", "\n"))
  }

  :key(key, mods) = event else return false
  if mods is not :plain | :shift { return false }
  app.notice.clear()
  match app.mode {
    :drawing => drawing_key(edit app, key, mods)
    :typing_letters => typing_letters_key(edit app, key, mods)
    :typing_wording(draft) => typing_wording_key(edit app, key, mods, draft)
    :framing(draft) => framing_key(edit app, key, mods, draft)
    :reviewing(_, _) => reviewing_key(edit app, key, mods)
    :out_of_bridges => out_of_bridges_key(edit app, key, mods)
    :previewing(pose) => previewing_key(edit app, key, pose)
    :helping => app.mode = :drawing
    :confirming_save => app.answer_save(key is :char('y'))
  }

  true
}

fn move_cursor(edit app: App, key: Key, mods: Mods) {
  (dx, dy) = direction(key) else return
  distance = if mods.has_shift or key is :char('A'..='Z') { stride } else { 1 }
  app.move_by(dx * distance, dy * distance)
}

fn drawing_key(edit app: App, key: Key, mods: Mods) {
  match key {
    :char(' ') | :enter => app.press()
    :escape => app.brush.trail.clear()
    :char(digit) if digit is '1'..='9' => if Tool.all.get(Int(digit) - Int('1')) is some(tool) {
      app.pick(tool)
    }
    :char('+' | '=') => app.brush.resize(1)
    :char('-') => app.brush.resize(-1)
    :char('t') => app.pick(:letters)
    :char('w') => app.start_wording()
    :char('e') => app.correct_wording()
    :char('d') => app.remove_wording()
    :char('o') => app.brush.next_ornament()
    :char('r') => app.brush.turn()
    :char('m') => app.brush.is_mirrored = not app.brush.is_mirrored
    :char('x') => app.brush.restores = not app.brush.restores
    :char('f') => app.toggle_perforation()
    :char('u') => app.undo()
    :char('U') => app.redo()
    :char('n') => app.visit_next_fault()
    :char('p') => app.mode = :previewing(:both)
    :char('?') => app.mode = :helping
    :char('s') => app.save_cuts()
    :char('b') => app.propose_bridges()
    _ if direction(key) is not none => move_cursor(edit app, key, mods)
    else => common_key(edit app, key)
  }
}

fn typing_letters_key(edit app: App, key: Key, mods: Mods) {
  match key {
    :char(char) => app.type_letters("{char}")
    :backspace => _ = app.brush.text.pop()
    :enter | :escape => app.mode = :drawing
    else => move_cursor(edit app, key, mods)
  }
}

fn typing_wording_key(edit app: App, key: Key, mods: Mods, take draft: Draft) {
  match key {
    :char(char) => app.type_wording(draft, "{char}")
    :enter => app.type_wording(draft, "\n")
    :backspace => {
      _ = draft.text.pop()
      app.mode = :typing_wording(draft)
    }
    :tab => app.end_typing(draft)
    :escape => app.mode = :drawing
    else => move_cursor(edit app, key, mods)
  }
}

fn framing_key(edit app: App, key: Key, mods: Mods, draft: Draft) {
  match key {
    :char(' ') | :enter => app.mark_corner(draft)
    :backspace => app.mode = :framing(Draft { ..draft, corner: none })
    :escape => app.mode = :drawing
    _ if direction(key) is not none => move_cursor(edit app, key, mods)
    else => common_key(edit app, key)
  }
}

fn reviewing_key(edit app: App, key: Key, mods: Mods) {
  match key {
    :char(' ') | :enter => app.take_selected_bridge()
    :char('a') => app.take_all_bridges()
    :tab => app.step_through_bridges(if mods.has_shift { -1 } else { 1 })
    :escape | :char('b') => app.mode = :drawing
    _ if direction(key) is some((dx, dy)) => app.step_through_bridges(dx + dy)
    else => common_key(edit app, key)
  }
}

fn out_of_bridges_key(edit app: App, key: Key, mods: Mods) {
  if key is :char(' ') | :enter { return }
  app.mode = :drawing
  drawing_key(edit app, key, mods)
}

fn previewing_key(edit app: App, key: Key, pose: Pose) {
  match key {
    :tab | :char(' ') => app.mode = :previewing(pose.next())
    :escape | :char('p') => app.mode = :drawing
    :char('s') => app.save_cuts()
    :char('q') => ui.quit()
    else => {}
  }
}

fn common_key(edit app: App, key: Key) {
  match key {
    :char('[') => app.change_width(-1)
    :char(']') => app.change_width(1)
    :char('z') => app.is_close_up = not app.is_close_up
    :char('q') => ui.quit()
    else => {}
  }
}
