// radio FOLDER [EXERCISE]
//
// An editor for messages that will be read over the radio. The work is saved as it's typed.
import cli
import io
import printf
import screen_io { ScreenIo }
import system
import terminal
import extra/term_ui as ui
import ./storage { Files, Saved }
import ./view { Screen }

// Files are only written by the storage module, which looks before it overwrites anything typed.
claim never uses files except [io.make_folders, io.lock, io.read_text, io.update, io.save]
claim never uses io.save except [Saved.catch_up]
claim never uses io.update except [storage.Stored.replace]

// Edits the messages for a radio exercise, and writes their reading script in FOLDER.
data Options {
  folder: cli.File,             // where the brigade keeps its words and exercises
  exercise: Text = "exercise",  // which exercise to open or start
}

Options is cli.Cli { folder as "FOLDER", exercise as "EXERCISE" }

const save_interval = 500ms

// How long the program has to finish after a signal such as SIGTERM.
const time_to_stop = 5s

type Failure { message: Text }

type State { screen: Screen, saved: Saved }

// A save that fails is tried again, and the typing goes on meanwhile.
fn autosave(files: Files, edit state: State) {
  if ui.every("save", save_interval) {
    state.screen.save_problems = state.saved.catch_up(files, state.screen.app)
  }
}

fn run_on_screen(files: Files, edit state: State) -> ui.Ending {
  (ending, received) = terminal.full_screen(time_to_stop, screen => with ScreenIo = screen.io() {
    // The editors have no use for Alt, and a quick key after Esc mustn't be lost.
    ui.run(
      edit state,
      ui.Options { uses_alt: false },
      (edit draft, edit provider) => with ui.View = edit provider {
        draft.screen.show()
        autosave(files, edit draft)
      },
    )
  }) catch e {
    fail Failure { message: "can't use the terminal: {e}" }
  }

  // If a signal stopped the program, it exits by that signal once main has returned.
  if received is some(signal) { Signals.exit_with_signal(signal) }
  ending
}

fn save_at_exit(files: Files, edit state: State) {
  edit app = state.screen.app
  app.use_brigade_list()
  problems = state.saved.catch_up(files, app)
  if not problems.is_empty() {
    for work in state.saved.unsaved_work(app) {
      for line in work.lines() { Console.print(printf.replace_control_chars(line)) }
    }

    fail Failure { message: "can't save {problems.join("; ")}. Any unsaved work is printed above." }
  }

  if app.list_state is :faulty(mistake) {
    fail Failure {
      message: "no new script was written, because of {files.brigade.display()}, {mistake.describe()}",
    }
  }

  Console.print("The script is in {files.script.display()}")
}

fn edit_exercise(folder: Path, exercise: Str) -> ui.Ending {
  _lock = {
    io.make_folders(folder)
    io.lock("{folder}/", 0s)
  } catch e {
    fail Failure {
      message: if e.reason is :busy {
        "{folder.display()} is open in another editor"
      } else {
        e.unquoted()
      },
    }
  }

  files = Files.inside(folder, exercise)
  (app, saved) = storage.load(files) catch e { fail Failure { message: e.reason } }
  var state = State { screen: Screen.new(app), saved }
  ending = run_on_screen(files, edit state)
  save_at_exit(files, edit state)
  ending
}

fn main() -> u8 {
  options = cli.read<Options>("radio") catch e { return cli.report(e) }
  ending = edit_exercise(options.folder.path(), options.exercise) catch failure {
    return io.report(1, "radio: {system.unquoted_line(failure.message)}")
  }

  match ending {
    :quit => 0
    :interrupted => 130  // as a shell reports Ctrl-C
  }
}
