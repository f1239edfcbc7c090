// cutpaper FOLDER
//
// An editor for a card that's cut from one sheet of paper. The design is saved in FOLDER as it
// changes, and the cutting outlines when the user asks.
import cli
import io
import screen_io { ScreenIo }
import terminal
import extra/term_ui as ui
import ./app { App }
import ./card_folder { CardFolder, Failure }
import ./design { CardSize, Design, size_rule }
import ./sample
import ./view

// Nothing is saved until the folder is locked, and any design that's there has been read.
claim before CardFolder.save(_, _) {
  CardFolder.lock returned _ and last CardFolder.load returned _
}

claim never uses files except [files.read, CardFolder.lock, CardFolder.save, CardFolder.save_cuts]

// Designs a cut paper invitation, which is kept in FOLDER. Press ? in the program for its keys.
data Options {
  folder: cli.File,
  size: Text?,   // a new card's size when it's open, in mm (148x104 if not given)
  sample: Bool,  // start a new card from a sample design
} where not (sample and size is not none), "the sample has its own size"

Options is cli.Cli { folder as "FOLDER", size as "--size WxH" }

const usual_size = CardSize { width: 148, height: 104 }
const save_interval = 500ms

// How long the program has to finish after a signal such as SIGTERM.
const time_to_stop = 5s

// What the command line asks a new card to be.
type Start = usual | sized(CardSize) | sample

type State { app: App, folder: CardFolder }

fn starting_design(edit folder: CardFolder, start: Start) -> Design {
  if folder.load() is some(design) {
    if start is :sample { fail Failure { message: "that folder already has a card" } }
    if start is :sized(size)
        and (size.width, size.height) != (design.sheet.width, design.sheet.height) {
      fail Failure { message: "that folder already has a card of another size" }
    }

    return design
  }

  match start {
    :usual => folder.start_uncut(usual_size)
    :sized(size) => folder.start_uncut(size)
    :sample => {
      design = sample.invitation()
      folder.save(design) catch e { fail Failure { message: "can't save the design: {e}" } }
      design
    }
  }
}

fn save_cuts(edit state: State) {
  state.folder.save_cuts(state.app.survey.value) catch e {
    state.app.notice = "Outlines not saved: {e}"
    return
  }

  state.app.notice = "Saved the outlines in {state.folder.cuts_file().display()}."
}

// Drawing goes on after a failure, with a warning that lasts until a save works.
fn save_design_or_warn(edit state: State) {
  state.app.warning.clear()
  state.folder.save(state.app.design()) catch e { state.app.warning = "Design not saved: {e}" }
}

// At the end there's no later try, so the design is printed for the user to keep.
fn save_design_or_print(edit state: State) {
  claim if succeeds {
    any CardFolder.save(_, design) returned _ { design == state.app.design() }
  }

  state.folder.save(state.app.design()) catch e {
    Console.print(state.app.design().to_json())
    fail Failure { message: "can't save the design, so it's printed above: {e}" }
  }
}

// `s` saves both files, and the timer just the design.
fn save_what_is_due(edit state: State) {
  is_asked = replace(edit state.app.wants_cuts_saved, false)
  if is_asked { save_cuts(edit state) }

  is_due = ui.every("save", save_interval) and state.folder.needs_save(state.app.design())
  if is_asked or is_due { save_design_or_warn(edit state) }
}

// Takes over the terminal, runs the view until it ends, and then puts the terminal back.
fn run_on_screen(edit state: State) -> ui.Ending {
  options = ui.Options { uses_mouse: false, uses_alt: false }
  (ending, received) = terminal.full_screen(time_to_stop, screen => with ScreenIo = screen.io() {
    ui.run(edit state, options, (edit draft, edit provider) => with ui.View = edit provider {
      view.show(edit draft.app)
      save_what_is_due(edit draft)
    })
  }) catch e {
    fail Failure { message: "can't use the terminal: {e}" }
  }

  // If a signal stopped the program, it exits by that signal once main has returned.
  if received is some(signal) { Signals.exit_with_signal(signal) }
  ending
}

fn run(take folder: CardFolder, start: Start) -> ui.Ending {
  // Once the drawing is over, it's saved, or else it's printed and the program fails.
  claim after run_on_screen(_) returned _ {
    save_design_or_print returned _ or (Console.print called and fails)
  }

  _lock = folder.lock()
  design = starting_design(edit folder, start)
  var state = State { app: App.new(design), folder }
  ending = run_on_screen(edit state)
  save_design_or_print(edit state)

  is_stale = state.folder.has_stale_cuts(state.app.survey.value) catch e {
    fail Failure { message: "can't check the saved outlines: {e}" }
  }

  if is_stale {
    Log.line("cutpaper: cuts.svg isn't the latest design. To save it again, press s.")
  }

  ending
}

fn main() -> u8 {
  options = cli.read<Options>("cutpaper") catch e { return cli.report(e) }
  var start: Start = if options.sample { :sample } else { :usual }
  if options.size is some(text) {
    mistake = cli.invalid("cutpaper", "--size is written as 148x104, and {size_rule}")
    start = :sized(CardSize.parse(text) else return cli.report(mistake))
  }

  ending = run(CardFolder(options.folder.path()), start) catch failure {
    return io.report(1, "cutpaper: {failure.message}")
  }

  match ending {
    :quit => 0
    :interrupted => 130  // as a shell reports Ctrl-C
  }
}
