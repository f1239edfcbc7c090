// These tests run the real main on a simulated machine. Time is simulated, so waiting takes no
// time.
import random
import sim
import tasks
import extra/tui
import server/scenarios {
  HostProcess, becomes_true, main_host, read_file, remove_file, start_command, write_file,
}
import ./editor { to }
import ./geometry { Rect, Spot }
import ./helpers { usual_card_without }
import ./sheet { Sheet }
import ./survey { Survey }
import ./svg

fn screen(app: HostProcess) -> Text {
  var pane = tui.Pane.new(80, 24, 0)
  _ = pane.push(app.terminal_output().bytes)
  pane.frame(0).text()
}

// Types the keys, and waits for the screen to show the text.
fn press(app: HostProcess, keys: Str, expected: Str) {
  app.type_text(keys)
  expect becomes_true(2s, () => screen(app).contains(expected))
}

fn open_card() -> HostProcess {
  app = start_command("card --size 40x20", has_terminal: true)
  press(app, "", "at 30,10")
  app
}

// Runs a command that has to be refused, and returns what it said.
fn refusal(command: Str, exit_code: Int) -> Text {
  app = start_command(command, has_terminal: true)
  expect app.wait_for_exit(2s) == exit_code
  app.terminal_output()
}

// The column of each cell that design.json has cut.
fn saved_cuts() -> List<Int> {
  design = Design.from_json(read_file("card/design.json") else return [])
  design.sheet.bounds().cells().filter(cell => not design.sheet.is_paper(cell)).map(cell => cell.x)
}

// Opens a new card of the usual size, types, and waits for that to be saved.
fn draw_and_wait(keys: Str) -> HostProcess {
  app = start_command("card", has_terminal: true)
  press(app, "", "at 111,52")
  app.type_text(keys)
  _ = tasks.sleep(1s)
  app
}

// Quits an editor that can't save, and returns the design that it prints.
fn printed_at_quit(app: HostProcess, why: Str, key: Str = "q") -> Design {
  app.type_text(key)
  expect app.wait_for_exit(2s) == 1
  output = app.terminal_output().replace("\r", "")
  start = output.find_bytes("\{\n") else panic("no design is printed")
  (printed, some(message)) = output[start..].cut_text("cutpaper: ") else panic("it gives no reason")
  expect message.contains(why)
  Design.from_json(printed)
}

fn rename_folder() {
  expect main_host()
      .edit_disk(disk => with Fs = edit disk { Fs.rename(:path("card"), :path("moved")) })
    is :done
}

const changed = "the file design.json has changed"

const box = "4 LLJJ "

test "README.md's example makes a ready card with a name on it" with scenarios {
  scenarios.run(main, autostart: false, () => {
    app = start_command("our-card", has_terminal: true)
    press(app, "", "at 111,52")
    press(app, "wRosa", "Wording: Rosa_")
    press(app, "\t", "Move to a corner of its frame.")
    press(app, "HHHHHKKK", "at 86,37")
    press(app, " LLLLLLLLLLJJJJJJ", "at 136,67")
    press(app, " s", "Saved the outlines")
    app.type_text("q")
    expect app.wait_for_exit(2s) == 0

    // There's a path for each letter, and one for the edge.
    cuts = read_file("our-card/cuts.svg") else panic("there are no outlines")
    expect cuts.contains("<desc>Ready") and cuts.count("<path") == 5
  })
}

test "the design is saved however the program is stopped, and opens again" with scenarios {
  scenarios.run(main, autostart: false, () => {
    app = open_card()
    press(app, " ll ", "1 thin neck")
    match each(0, 1, 2) {
      0 => {
        app.type_text("q")
        expect app.wait_for_exit(2s) == 0
      }
      1 => {
        app.type_text("\x03")
        expect app.wait_for_exit(2s) == 130
      }
      else => {
        app.signal(:term)
        _ = app.wait_for_exit(2s)
      }
    }

    expect saved_cuts() == [30, 32]
    press(start_command("card", has_terminal: true), "", "1 thin neck")
  })
}

test "q quits from the preview, and from an open frame of wording" with scenarios {
  scenarios.run(main, autostart: false, () => {
    app = draw_and_wait("")
    app.type_text(" " + each("p", "wI\t HK") + "q")
    expect app.wait_for_exit(2s) == 0
    expect read_file("card/design.json")
      == Design { sheet: usual_card_without(111, 52, 111, 52) }.to_json()
  })
}

test "in the list of keys, and at the question about saving, q only goes back" with scenarios {
  scenarios.run(main, autostart: false, () => {
    app = draw_and_wait(" ")
    (keys, question) = each(("?", "any key goes back"), ("ll s", "anyway"))
    press(app, keys, question)
    press(app, "q", "? keys")
    expect app.wait_for_exit(2s) is none and read_file("card/cuts.svg") is none
  })
}

test "the design is saved within a second, without quitting" with scenarios {
  scenarios.run(main, autostart: false, () => {
    open_card().type_text(" ")
    expect becomes_true(1s, () => saved_cuts() == [30])
  })
}

test "wording is saved, and can be corrected and removed the next day" with scenarios {
  scenarios.run(main, autostart: false, () => {
    app = open_card()
    app.type_text("JwHI\t HHHHHKK q")
    expect app.wait_for_exit(2s) == 0 and not saved_cuts().is_empty()

    again = start_command("card", has_terminal: true)
    press(again, "", "at 30,10")
    press(again, "e", "Wording: HI_")
    press(again, "\x7f\t", "11 mm high")
    again.type_text(" dq")
    expect again.wait_for_exit(2s) == 0 and saved_cuts().is_empty()
  })
}

test "a second editor can't open the same card" with scenarios {
  scenarios.run(main, autostart: false, () => {
    first = open_card()
    expect refusal("card", 1).contains("already open")
    press(first, "l", "at 31,10")
  })
}

test "a file that isn't a design is left alone" with scenarios {
  scenarios.run(main, autostart: false, () => {
    damaged = each("guest list", `{"bridge_width":2,"rows":["#"]}`)
    write_file("card/design.json", damaged)
    expect refusal("card", 1).contains("doesn't hold a card")
    expect read_file("card/design.json") == damaged
  })
}

test "a design that can't be read isn't taken for a missing one" with scenarios {
  scenarios.run(main, autostart: false, () => {
    write_file("card/design.json/guests", "Ann")
    expect refusal(each("card", "card --sample"), 1).contains("can't read the design")
  })
}

test "a save that failed is tried again, and then the warning goes" with scenarios {
  scenarios.run(main, autostart: false, () => {
    app = open_card()
    main_host().edit_disk(disk => disk.free_bytes = 0)
    press(app, " ", "Design not saved")
    main_host().edit_disk(disk => disk.free_bytes = 1_000_000)
    expect becomes_true(1s, () => saved_cuts() == [30] and not screen(app).contains("not saved"))
  })
}

test "a design that's undone to an uncut sheet is saved too, and so is a new width" with scenarios {
  scenarios.run(main, autostart: false, () => {
    app = open_card()
    app.type_text(" ")
    expect becomes_true(1s, () => saved_cuts() == [30])
    app.type_text("u")
    expect becomes_true(1s, () => saved_cuts().is_empty())
    app.type_text("]q")
    expect app.wait_for_exit(2s) == 0
    press(start_command("card", has_terminal: true), "", "bridges 3 mm")
  })
}

test "a size has to be valid, and can't change a card" with scenarios {
  scenarios.run(main, autostart: false, () => {
    expect refusal("card --size 41x20", 2).contains("the width even")
    write_file("card/design.json", Design { sheet: Sheet.new(20, 20) }.to_json())
    expect refusal("card --size 40x20", 1).contains("another size")
  })
}

test "s saves the outlines, and quitting says if they've fallen behind" with scenarios {
  scenarios.run(main, autostart: false, () => {
    app = open_card()
    press(app, " s", "Saved the outlines")
    expect read_file("card/cuts.svg") is some(cuts) and cuts.count("<path") == 2
    changes_it = each(false, true)
    app.type_text(if changes_it { "l q" } else { "q" })
    expect app.wait_for_exit(2s) == 0
    expect app.terminal_output().contains("isn't the latest") == changes_it
  })
}

test "a full disk is reported, and the design is printed at the end" with scenarios {
  scenarios.run(main, autostart: false, () => {
    app = open_card()
    main_host().edit_disk(disk => disk.free_bytes = 0)
    press(app, " ", "Design not saved")
    press(app, "s", "Outlines not saved")
    app.type_text("q")
    expect app.wait_for_exit(2s) == 1
    var design = Design { sheet: Sheet.new(40, 20) }
    design.sheet.set(Spot { x: 30, y: 10 }, false)
    expect app.terminal_output().replace("\r", "").contains(design.to_json())
  })
}

test "a kill or a power cut leaves a design that opens" with scenarios {
  scenarios.run(main, autostart: false, () => {
    app = open_card()
    app.type_text(" ")
    expect becomes_true(1s, () => saved_cuts() == [30])
    simulate(() => {
      app.type_text("l ")
      _ = tasks.sleep(1s)
    })

    expect saved_cuts() == [30] or saved_cuts() == [30, 31]
  })
}

test "the sample is bridged and saved, and never replaces a card" with scenarios {
  scenarios.run(main, autostart: false, () => {
    app = start_command("card --sample", has_terminal: true)
    press(app, "", "islands")
    press(app, "bas", "Saved the outlines")
    app.type_text("q")
    expect app.wait_for_exit(2s) == 0
    expect read_file("card/cuts.svg") is some(cuts) and cuts.contains("<desc>Ready")
    expect refusal("card --sample", 1).contains("already has a card")
    expect refusal("other --sample --size 40x20", 2).contains("its own size")
  })
}

test "it says so if there's no terminal" with scenarios {
  scenarios.run(main, autostart: false, () => {
    result = scenarios.run_command("card")
    expect result.exit_code == 1 and result.stderr.contains("can't use the terminal")
  })
}

test "perforation is saved with the design, and puts the outlines behind" with scenarios {
  scenarios.run(main, autostart: false, () => {
    app = start_command("card", has_terminal: true)
    press(app, "", "READY")
    press(app, "s", "Saved the outlines")
    app.type_text("fq")
    expect app.wait_for_exit(2s) == 0 and app.terminal_output().contains("isn't the latest")

    again = start_command("card", has_terminal: true)
    press(again, "", "perforated")
    press(again, "s", "Saved the outlines")
    cuts = read_file("card/cuts.svg") else panic("there are no outlines")
    expect cuts.contains("<desc>Ready")
    expect cuts.lines()
        .filter_map(line => line.strip_prefix(`<path d="`)?.strip_suffix(`"/>`))
        .join(",")
      == List.filled_by(12, n => "M74 {8 * n + 4} L74 {8 * n + 8}").join(",")
        + ",M0 0 L148 0 L148 104 L0 104 Z"
    again.type_text("q")
    expect again.wait_for_exit(2s) == 0 and not again.terminal_output().contains("isn't the latest")
  })
}

test "a design that's copied in is left alone, even if it can't be read" with scenarios {
  scenarios.run(main, autostart: false, () => {
    app = draw_and_wait(" ")
    whole = sample.invitation().to_json()
    copied = whole[..whole.size / each(1, 2)]
    write_file("card/design.json", copied)
    app.type_text("l ")
    expect becomes_true(1s, () => screen(app).contains("Design not saved: {changed}"))
    press(app, "s", "Outlines not saved: {changed}")
    expect printed_at_quit(app, changed) == Design { sheet: usual_card_without(111, 52, 112, 52) }
    expect read_file("card/design.json") == copied and read_file("card/cuts.svg") is none
  })
}

test "quitting straight after a design is copied in prints ours" with scenarios {
  scenarios.run(main, autostart: false, () => {
    app = draw_and_wait(" ")
    write_file("card/design.json", sample.invitation().to_json())
    expect printed_at_quit(app, changed) == Design { sheet: usual_card_without(111, 52, 111, 52) }
    expect read_file("card/design.json") == sample.invitation().to_json()
  })
}

test "Ctrl-C prints a design that can't be saved, and exits with 1" with scenarios {
  scenarios.run(main, autostart: false, () => {
    app = draw_and_wait(" ")
    write_file("card/design.json", "guest list")
    expect printed_at_quit(app, changed, key: "\x03")
      == Design { sheet: usual_card_without(111, 52, 111, 52) }
    expect read_file("card/design.json") == "guest list"
  })
}

test "a new card under the folder's old name is left alone" with scenarios {
  scenarios.run(main, autostart: false, () => {
    first = draw_and_wait(" ")
    rename_folder()
    second = draw_and_wait("4{to(10, 10)} {to(19, 19)} q")
    expect second.wait_for_exit(2s) == 0
    first.type_text("l ")
    expect printed_at_quit(first, changed) == Design { sheet: usual_card_without(111, 52, 112, 52) }
    expect read_file("card/design.json")
      == Design { sheet: usual_card_without(10, 10, 19, 19) }.to_json()
  })
}

test "nothing is saved in a folder that a second editor has open, even with no design yet"
    with scenarios {
  scenarios.run(main, autostart: false, () => {
    first = draw_and_wait(" ")
    rename_folder()
    second = draw_and_wait("")
    press(first, "l ", "Design not saved: that card is already open")
    press(first, "s", "Outlines not saved")
    expect printed_at_quit(first, "already open")
      == Design { sheet: usual_card_without(111, 52, 112, 52) }
    expect read_file("card/cuts.svg") is none
    second.type_text(" q")
    expect second.wait_for_exit(2s) == 0 and saved_cuts() == [111]
  })
}

test "saving goes on in a copy of the folder that takes its name" with scenarios {
  scenarios.run(main, autostart: false, () => {
    app = open_card()
    app.type_text(" ")
    expect becomes_true(1s, () => saved_cuts() == [30])
    rename_folder()
    write_file("card/design.json", read_file("moved/design.json") else panic("it didn't move"))
    app.type_text("l q")
    expect app.wait_for_exit(2s) == 0 and saved_cuts() == [30, 31]
  })
}

test "a design that's laid out another way is ours once it's been read" with scenarios {
  scenarios.run(main, autostart: false, () => {
    compact = Design { sheet: Sheet.new(40, 20) }.to_json().replace("\n", "")
    write_file("card/design.json", compact)
    (app, cuts) = (open_card(), each(false, true))
    app.type_text(if cuts { " q" } else { "q" })
    expect app.wait_for_exit(2s) == 0
    expect if cuts { saved_cuts() == [30] } else { read_file("card/design.json") == compact }
  })
}

test "what a failed save left in the file isn't taken for someone else's" with scenarios {
  scenarios.run(main, autostart: false, () => {
    app = open_card()
    app.type_text(" ")
    expect becomes_true(1s, () => saved_cuts() == [30])

    // A sync fails before the new file takes its place, or after, and then so does every other.
    working = each(0, 1)
    main_host().edit_disk(disk => disk.syncs_before_failure = working)
    press(app, "l ", "Design not saved")
    expect saved_cuts().size == 1 + working
    (keys, cuts) = each(("l ", 3), ("u", 1))
    app.type_text(keys)
    _ = tasks.sleep(1s)
    main_host().edit_disk(disk => disk.syncs_before_failure = none)
    app.type_text("q")
    expect app.wait_for_exit(2s) == 0 and saved_cuts().size == cuts
  })
}

test "a copy during a save is only missed while the new file is being written" with scenarios {
  set_time_limit(120s)
  scenarios.run(main, autostart: false, () => {
    var outcomes = List<(Int?, Bool)>()
    loop {
      write_file("card/design.json", Design { sheet: Sheet.new(40, 20) }.to_json())
      app = open_card()
      (exit_code, copied) = sim.pause_at_file_operation(
        outcomes.size + 1,
        1m,
        () => {
          app.type_text(" q")
          app.wait_for_exit(2s)
        },
        _ => write_file("card/design.json", "theirs"),
      )

      if copied is none { break }
      outcomes.push((exit_code, read_file("card/design.json") == "theirs"))
    }

    // The copy is noticed, or it's missed, or it comes after the save. README.md gives that limit.
    expect outcomes.count(((_, is_kept)) => not is_kept) <= 5
    outcomes.dedup()
    expect outcomes == [(1, true), (0, false), (0, true)]
  })
}

test "a design.json that has gone is written again" with scenarios {
  scenarios.run(main, autostart: false, () => {
    app = draw_and_wait(box)
    remove_file("card/design.json")
    app.type_text("q")
    expect app.wait_for_exit(2s) == 0
    expect read_file("card/design.json")
      == Design { sheet: usual_card_without(111, 52, 121, 62) }.to_json()
  })
}

test "the design is printed if its folder has gone, or its file can't be written again"
    with scenarios {
  scenarios.run(main, autostart: false, () => {
    app = draw_and_wait(box)
    remove_file("card/design.json")
    why = each("no such file or folder", "full")
    main_host().edit_disk(disk => {
      if why == "full" { disk.free_bytes = 0 } else { _ = disk.folders.swap_remove("card") }
    })

    expect printed_at_quit(app, why) == Design { sheet: usual_card_without(111, 52, 121, 62) }
  })
}

test "an untouched new card writes no design.json" with scenarios {
  scenarios.run(main, autostart: false, () => {
    app = draw_and_wait(each("l", "s"))
    app.type_text("q")
    expect app.wait_for_exit(2s) == 0 and read_file("card/design.json") is none
  })
}

test "an untouched new card whose folder has gone quits without a word" with scenarios {
  scenarios.run(main, autostart: false, () => {
    app = draw_and_wait("")
    main_host().edit_disk(disk => _ = disk.folders.swap_remove("card"))
    app.type_text("q")
    expect app.wait_for_exit(2s) == 0 and screen(app).is_blank()
    expect not main_host().edit_disk(disk => disk.folders.has("card"))
  })
}

// What the couple and other programs have done to a card's folder, and so what has to be in it.
type Model {
  // The drawing has a hole in each of this many cells, from 10,10 rightward.
  holes: Int = 0,
  // What the editor last read or wrote.
  ours: Text?,
  theirs: Text? = none,
  is_gone: Bool = false,
  cuts: Text? = none,
  is_warned: Bool = false,
}

fn Model.design(self) -> Design {
  var sheet = Sheet.new(40, 20)
  sheet.fill(Rect.at(Spot { x: 10, y: 10 }, @holes, 1), false)
  Design { sheet }
}

fn Model.save(edit self) {
  @is_warned = @theirs is not none
  is_untouched = @ours is none and @holes == 0
  if not @is_warned and not is_untouched { (@ours, @is_gone) = (@design().to_json(), false) }
}

fn Model.file(self) -> Text? {
  if @is_gone { none } else { @theirs else @ours }
}

fn take_step(app: HostProcess, edit model: Model, edit rng: random.Rng) {
  match rng.below(7) {
    0 | 1 => {
      model.holes += 1
      app.type_text("{to(9 + model.holes, 10)} ")
      model.save()
    }
    2 => if model.holes > 0 {
      model.holes -= 1
      app.type_text("u")
      model.save()
    }
    3 => {
      model.save()
      press(app, "s", if model.is_warned { "Outlines not saved: {changed}" } else { "Saved the" })
      app.type_text("l")
      if not model.is_warned { model.cuts = svg.document(Survey(model.design())) }
    }
    4 => {
      other = Design { ..model.design(), width: 3 }.to_json()
      contents = [other, other[..99], "", "{model.design().to_json()} "][rng.below(4)]
      write_file("card/design.json", contents)
      (model.theirs, model.is_gone) = (contents, false)
    }
    5 => {
      remove_file("card/design.json")
      (model.theirs, model.is_gone) = (none, true)
      if model.is_warned { model.save() }
    }
    else => if model.ours is some(ours) {
      write_file("card/design.json", ours)
      (model.theirs, model.is_gone) = (none, false)
      if model.is_warned { model.save() }
    }
  }
}

test "whatever is put in the folder or taken from it, neither design is lost" (seed: u64)
    with scenarios {
  set_time_limit(120s)
  scenarios.run(main, autostart: false, () => {
    var rng = random.new(seed), model = Model { ours: none }
    if rng.below(2) == 0 {
      model.ours = model.design().to_json()
      write_file("card/design.json", model.design().to_json())
    }

    app = open_card()
    for _ in 0..rng.below(10) {
      take_step(app, edit model, edit rng)
      _ = tasks.sleep(1s)
      expect read_file("card/design.json") == model.file()
      expect read_file("card/cuts.svg") == model.cuts
      expect screen(app).contains("Design not saved: {changed}") == model.is_warned
    }

    model.save()
    if model.theirs is none {
      app.type_text("q")
      expect app.wait_for_exit(2s) == 0
    } else {
      expect printed_at_quit(app, changed) == model.design()
    }

    expect read_file("card/design.json") == model.file()
  })
}
