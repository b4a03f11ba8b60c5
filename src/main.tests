// These tests run the real main on a simulated machine, where waiting takes no time.
import tasks
import extra/tui
import ./samples { brigade_text, with_short_forms }
import server/scenarios {
  HostProcess, becomes_true, main_host, power_loss, read_file, read_file_bytes, run_command,
  start_command, write_file,
}

const roads = "[roads]\r\nBell Road\r\nDell Road\r\n"

fn with_brigade(scene: fn()) {
  scenarios.run(main, autostart: false, files: [("b/brigade.txt", roads)], scene)
}

fn shows(editor: HostProcess, text: Str) -> Bool {
  becomes_true(2s, () => {
    var pane = tui.Pane.new(80, 24, 0)
    _ = pane.push(editor.terminal_output().bytes)
    pane.frame(0).text().contains(text)
  })
}

fn open(arguments: Str = "b") -> HostProcess {
  editor = start_command(arguments, has_terminal: true)
  expect shows(editor, "┐") or shows(editor, "╮")
  editor
}

fn exit_code_after(editor: HostProcess, keys: Str) -> Int? {
  editor.type_text(keys)
  editor.wait_for_exit(10s)
}

fn holds(path: Str, text: Str) -> Bool {
  read_file(path) is some(contents) and contents.contains(text)
}

const readme: Str = embed "../README.md"

test "the example in README.md writes the script that it shows" with scenarios {
  message = "Tanker 2 4000 litres to Bell Rd, grid 123 456. Over."
  with_brigade(() => {
    write_file("b/brigade.txt", brigade_text)
    expect exit_code_after(open("b practice"), "{message}\t q") == 0
    script = read_file("b/practice-script.txt") else panic("there's no script")
    indented = script.lines().map(line => if line.is_empty() { "" } else { "    {line}" })
    expect readme.contains("`{message}`") and readme.contains(indented.join("\n"))
  })
}

test "the messages and choices come back next time, and the script is written" with scenarios {
  with_brigade(() => {
    expect exit_code_after(open(), "Go to Bell Road\t q") == 0
    expect holds("b/exercise-script.txt", "I spell Bell: Bravo Echo Lima Lima")
    expect read_file("b/brigade.txt") == roads
    expect shows(open(), "[x] Spell Bell")
  })
}

test "the exercise keeps short forms as they were typed, and the script has them in full"
    with scenarios {
  with_brigade(() => {
    write_file("b/brigade.txt", with_short_forms)
    expect exit_code_after(open(), "Kinglake Tkr 1 to Bell Rd\rq") == 0
    expect holds("b/exercise.json", "Kinglake Tkr 1 to Bell Rd")
    expect holds("b/exercise-script.txt", "  [ ] Kinglake Tanker one\n  [ ] Bell Road\n")
    expect holds("b/exercise-script.txt", "Bell Road could be heard as Dell Road (road)")
  })
}

test "a message still has its bar next time, and the script has a pause there" with scenarios {
  with_brigade(() => {
    typed = "The house | is not safe to enter"
    expect exit_code_after(open(), "{typed}\rq") == 0 and holds("b/exercise.json", typed)
    expect read_file("b/exercise-script.txt")
      == "MESSAGE 1\n\n    {"The house".pad_end(48)} (pause)\n    is not safe to enter\n"
    expect shows(open(), "1. {typed}")
  })
}

test "a word is still marked next time, and unmarking it restores the script" with scenarios {
  with_brigade(() => {
    expect exit_code_after(open(), "Kowalczyk called\rnKOWALCZYK is safe\rq") == 0
    before = read_file("b/exercise-script.txt")
    expect exit_code_after(open(), "p q") == 0
    expect holds("b/exercise-script.txt", "I spell KOWALCZYK:")
    editor = open()
    editor.type_text("p")
    expect shows(editor, "[x] Kowalczyk")
    expect exit_code_after(editor, " q") == 0 and read_file("b/exercise-script.txt") == before
  })
}

test "an exercise from before there were marks still opens" with scenarios {
  with_brigade(() => {
    write_file("b/exercise.json", `{"messages": ["Bell Road"], "accepted": ["bell road"]}`)
    expect shows(open(), "[x] Spell Bell")
  })
}

test "an exercise's marks are loaded, and kept when it's saved" with scenarios {
  with_brigade(() => {
    write_file("b/exercise.json", `{"messages": ["Ask for Jo"], "marks": ["jo"]}`)
    expect exit_code_after(open(), "nJO is safe\rq") == 0
    expect holds("b/exercise-script.txt", "I spell JO") and holds("b/exercise.json", `"jo"`)
  })
}

test "a new folder gets a list, and each exercise has its own files" with scenarios {
  with_brigade(() => {
    expect exit_code_after(open("new spring"), "First\rq") == 0
    expect exit_code_after(open("new autumn"), "Second\rq") == 0
    expect holds("new/brigade.txt", "[call signs]")
    expect holds("new/spring-script.txt", "First") and holds("new/autumn-script.txt", "Second")
  })
}

test "Ctrl-C isn't a success, but loses nothing" with scenarios {
  with_brigade(() => {
    expect exit_code_after(open(), "Mill Lane\rbMills Lane\x03") == 130
    expect holds("b/exercise-script.txt", "Mill Lane could be heard as Mills Lane")
  })
}

test "a hangup loses nothing, and a kill only the last second" with scenarios {
  with_brigade(() => {
    editor = open()
    editor.type_text("Stay put")
    expect shows(editor, "1. Stay put")
    if each(false, true) {
      editor.signal(:hup)
    } else {
      _ = tasks.sleep(1s)
      editor.signal(:kill)
    }

    _ = editor.wait_for_exit(10s)
    expect shows(open(), "1. Stay put")
  })
}

test "two editors can't have one folder open" with scenarios {
  with_brigade(() => {
    first = open()
    second = start_command("b", has_terminal: true)
    expect second.wait_for_exit(10s) == 1 and shows(second, "is open in another editor")
    expect exit_code_after(first, "Mine\rq") == 0 and holds("b/exercise.json", "Mine")
  })
}

test "a file that can't be read is left alone" with scenarios {
  with_brigade(() => {
    contents = each("shopping list", `{"messages": [], "newer": 1}`)
    write_file("b/exercise.json", contents)
    editor = start_command("b", has_terminal: true)
    expect editor.wait_for_exit(10s) == 1 and shows(editor, "isn't an exercise")
    expect read_file("b/exercise.json") == contents
  })
}

test "a list that was changed elsewhere isn't overwritten" with scenarios {
  with_brigade(() => {
    editor = open()
    write_file("b/brigade.txt", "[roads]\nTheirs Road\n")
    editor.type_text("Hello\rbMine Road")
    expect shows(editor, "Not saved")
    expect exit_code_after(editor, "\x03") == 1 and shows(editor, "Mine Road")
    expect read_file("b/brigade.txt") == "[roads]\nTheirs Road\n"
      and holds("b/exercise.json", "Hello")
  })
}

test "work that a full disk refuses is printed at the end" with scenarios {
  with_brigade(() => {
    editor = open()
    main_host().edit_disk(disk => disk.free_bytes = 0)
    editor.type_text("Precious")
    expect shows(editor, "Not saved")
    expect exit_code_after(editor, "\rq") == 1 and shows(editor, `"Precious"`)
  })
}

test "no script is made from a list that has a mistake" with scenarios {
  with_brigade(() => {
    write_file("b/brigade.txt", "Tanker 1\n")
    editor = open()
    expect exit_code_after(editor, "\x11") == 1 and shows(editor, "no new script")
    expect read_file("b/exercise-script.txt") is none
  })
}

test "a mistake in a short form is shown with its line, and the script is kept" with scenarios {
  with_brigade(() => {
    line = each("ha", "4WD = four wheel drive", "doz = 12", "L = lane")
    write_file("b/brigade.txt", "[short forms]\nL = litres\n{line}\n")
    write_file("b/exercise-script.txt", "the old script")
    editor = open()
    expect shows(editor, "Mend line 3: ") and exit_code_after(editor, "\x11") == 1
    expect read_file("b/exercise-script.txt") == "the old script"
  })
}

test "the editor says so if there's no terminal" with scenarios {
  with_brigade(() => {
    outcome = run_command("b")
    expect outcome.exit_code == 1 and outcome.stderr.contains("can't use the terminal")
  })
}

test "a list that appears meanwhile isn't overwritten, even if it can't be read" with scenarios {
  with_brigade(() => {
    // The full disk keeps the editor from writing a list of its own first.
    write_file("new/notes.txt", "")
    main_host().edit_disk(disk => disk.free_bytes = 0)
    editor = open("new")
    main_host().edit_disk(disk => disk.free_bytes = 1_000_000)
    latin_1: List<u8> = concat(["[roads]\nCaf", [0xe9], " Road\n"])
    write_file("new/brigade.txt", latin_1)
    expect exit_code_after(editor, "Hello\rq") == 1
    expect read_file_bytes("new/brigade.txt") == latin_1
  })
}

test "whatever fails, earlier work survives, and a clean exit has saved the rest" with scenarios {
  with_brigade(() => {
    expect exit_code_after(open(), "Old message\rq") == 0
    exit_code = simulate(() => {
      editor = start_command("b", has_terminal: true)
      editor.type_text("nNew")
      _ = tasks.sleep(1s)
      exit_code_after(editor, " message\rq")
    })

    if exit_code == 0 { power_loss() }
    expect read_file("b/brigade.txt") == roads
    reopened = open()
    expect shows(reopened, "1. Old message")
    if exit_code == 0 {
      expect shows(reopened, "2. New message") and holds("b/exercise-script.txt", "New message")
    }
  })
}

test "one failed save doesn't stop the later ones" with scenarios {
  with_brigade(() => {
    editor = open()
    simulate(only: [:error], () => {
      for letter in "First".chars {
        editor.type_text("{letter}")
        _ = tasks.sleep(300ms)
      }
    })

    expect exit_code_after(editor, " and last\rq") == 0
    expect holds("b/exercise.json", "First and last")
  })
}

test "a change that's taken back leaves the script, even if its save failed" with scenarios {
  with_brigade(() => {
    editor = open()
    editor.type_text("Tanker 1")
    _ = tasks.sleep(1200ms)
    syncs = each(0..6)
    main_host().edit_disk(disk => disk.syncs_before_failure = syncs)
    editor.type_text("2")
    _ = tasks.sleep(500ms)
    main_host().edit_disk(disk => disk.syncs_before_failure = none)
    expect exit_code_after(editor, "\x7f\rq") == 0
    expect holds("b/exercise-script.txt", "Tanker figures one\n")
  })
}
