// The App keeps each message's reading, so these tests look for one that's out of date.

table Wording | text: Str {
  blank       | ""
  bell        | "go to Bell Road"
  both        | "Pumper 5, Bell Rd is cut"
  plain       | "grid 123 456"
}

table LocalList  | text: Str {
  rivals         | "[roads]\nBell Road\nDell Road\n[call signs]\nPumper 5\nPumper 9"
  other_alphabet | "[roads]\nBell Road\nBill Road\n[alphabet]\nB = Baker"
  short_forms    | "[roads]\nBell Road\nDell Road\n[short forms]\nRd = Road"
  empty          | ""
}

type Word = bell | road | rd

type Step =
  | write(Wording)
  | add
  | select(u8)
  | delete
  | undelete
  | move_up
  | move_down
  | accept_all
  | turn_down_bell
  | mark(Word, Bool)
  | use_list(LocalList)

fn App.take_step(edit self, step: Step) {
  match step {
    :write(wording) => @set_text(wording.text)
    :add => @add_message()
    :select(position) => @select(position % @messages.size)
    :delete => @delete_message()
    :undelete => @undelete()
    :move_up => @move_up()
    :move_down => @move_down()
    :accept_all => @accept_all()
    :turn_down_bell => @set_accepted("bell road", false)
    :mark(word, is_marked) => @set_marked(word.name, is_marked)
    :use_list(list) => {
      @set_brigade_text(list.text)
      @use_brigade_list()
    }
  }
}

fn App.texts(self) -> List<Text> { @messages.map(message => message.text) }

// All that has been typed, including what can be brought back.
fn App.work(self) -> List<Text> {
  (@texts() + @deleted.map(each => each.text)).filter(text => not text.is_blank()).sorted()
}

fn sample_app() -> App {
  App.new(LocalList.rivals.text, [Text(Wording.bell.text), Text(Wording.both.text)], [])
}

test "the script is always the one that reopening the exercise would give" (steps: List<Step>) {
  var app = sample_app()
  for step in steps {
    app.take_step(step)
    expect app.script() == App.new(app.brigade_text, app.texts(), app.accepted, app.marks).script()
  }
}

test "nothing but typing changes what has been typed" (steps: List<Step>) {
  var app = sample_app()
  for step in steps {
    before = app.work()
    app.take_step(step)
    if step is not :write(_) { expect app.work() == before }
  }
}

test "an exercise that's opened with a faulty list is checked against it once it's mended" {
  var app = App.new("Bell Road", [Text(Wording.bell.text), Text(Wording.both.text)], [])
  expect app.list_state == :faulty(Mistake { line_number: 1, problem: :no_heading })
  app.take_step(:use_list(:rivals))
  expect app.list_state == :in_use and app.script() == sample_app().script()
}
