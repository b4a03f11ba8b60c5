// Keeps the brigade's list, an exercise and its script in the brigade's folder.
import io
import json { Json }
import ./app { App }
import ./brigade

pub data Files { brigade: Path, exercise: Path, script: Path }

pub fn Files.inside(folder: Path, exercise: Str) -> Files {
  Files {
    brigade: "{folder}/brigade.txt",
    exercise: "{folder}/{exercise}.json",
    script: "{folder}/{exercise}-script.txt",
  }
}

data Exercise { messages: List<Text>, accepted: List<Text> = [], marks: List<Text> = [] }
Exercise is Json { is_saved = true }

fn exercise_of(app: App) -> Exercise {
  Exercise {
    messages: app.messages.map(message => message.text),
    accepted: app.accepted,
    marks: app.marks,
  }
}

// `value` is what the file is sure to hold, and `known` is each of the contents that this editor
// has loaded or written and that the file might still have.
data Stored<T: Owned> { value: T?, known: List<List<u8>> }

fn stored<T: Owned>(take value: T?, text: Str?) -> Stored<T> {
  Stored { value, known: if text is some(contents) { [copy contents.bytes] } else { [] } }
}

pub type Saved {
  brigade: Stored<Text>,
  exercise: Stored<Exercise>,
  // The list and the exercise that the script is sure to have been written from.
  script_source: (Text, Exercise)? = none,
}

pub data Unreadable { reason: Text }

pub fn load(files: Files) -> (App, Saved) fails Unreadable {
  (brigade_text, exercise_text) = (read(files.brigade), read(files.exercise))
  list = brigade_text.map(text => text.trim_prefix("\u{feff}").replace("\r\n", "\n"))
  exercise: Exercise? = if exercise_text is some(text) {
    json.decode_saved<Exercise>(text) catch e {
      fail Unreadable { reason: "{files.exercise.display()} isn't an exercise: {e}" }
    }
  } else {
    none
  }

  start = exercise else Exercise { messages: [] }
  app = App.new(list else brigade.template, start.messages, start.accepted, start.marks)
  (app, Saved { brigade: stored(list, brigade_text), exercise: stored(exercise, exercise_text) })
}

fn read(path: Path) -> Text? fails Unreadable {
  io.read_text(path) catch e {
    if e.reason is :missing { return none }
    fail Unreadable { reason: e.unquoted() }
  }
}

// Writes each file that's out of date, and returns what went wrong. One failure doesn't stop the
// rest.
pub fn Saved.catch_up(edit self, files: Files, app: App) -> List<Text> {
  // Only the script is overwritten without a look at what's there.
  claim before io.save(path, contents, _) {
    path == files.script and contents == app.script().bytes
  }

  // A save that fails may have replaced the script, so after one it isn't known to be of anything.
  claim io.save never called or io.save returned _ or @script_source is none

  var problems = List<Text>()
  exercise = exercise_of(app)
  if @exercise.value != exercise {
    @exercise.replace(files.exercise, exercise, encoded(exercise)) catch e {
      problems.push(e.unquoted())
    }
  }

  if @brigade.value != app.brigade_text {
    @brigade.replace(files.brigade, app.brigade_text, app.brigade_text) catch e {
      problems.push(e.unquoted())
    }
  }

  source = (app.brigade_text, exercise)
  if app.list_state is :in_use and @script_source != source {
    @script_source = none
    {
      io.save(files.script, app.script())
      @script_source = source
    } catch e {
      problems.push(e.unquoted())
    }
  }

  problems
}

// Returns what the user has typed that isn't in a file.
pub fn Saved.unsaved_work(self, app: App) -> List<Text> {
  var work = List<Text>()
  if @exercise.value != exercise_of(app) { work.push(encoded(exercise_of(app))) }
  if @brigade.value != app.brigade_text { work.push(app.brigade_text) }
  work
}

fn encoded(exercise: Exercise) -> Text { "{json.pretty(json.encode(exercise))}\n" }

// People edit these files by hand too, so this never overwrites a change that it hasn't seen.
fn Stored.replace(edit self, path: Path, take value: T, text: Str) fails io.Error {
  io.update(path, wait: 1s, found => @prepare(found, text) else fail io.error(path, :changed))
  self = stored(value, text)
}

// Returns what to write in place of what was found, or none if that's someone else's work.
fn Stored.prepare(edit self, found: [u8]?, text: Str) -> List<u8>? {
  claim (result is none)
    == (found is some(bytes) and bytes != text.bytes and not (old @known).has(bytes))
  claim if result is some(written) { written == text.bytes and @known.has(written) }
  claim every each in @known { (old @known).has(each) or each == text.bytes }

  if found is some(bytes) and bytes != text.bytes and not @known.has(bytes) { return none }

  // A save that fails may still have replaced the file, so from here it could hold either.
  @value = none
  @known.retain(each => found is some(bytes) and each == bytes)
  @known.push(copy text.bytes)
  copy text.bytes
}
