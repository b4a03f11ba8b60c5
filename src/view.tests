// A Session runs the view with no terminal.
import extra/tui
import ./brigade
import ./samples { brigade_text, with_short_forms }

type Desk { screen: Screen, session: ui.Session }

fn Desk.new(list: Str = brigade_text) -> Desk {
  Desk { screen: Screen.new(App.new(list, [], [])), session: ui.Session.new((80, 24)) }
}

// Types the keys, and returns the text on the screen.
fn Desk.press(edit self, keys: Str) -> Text {
  @session.send_keys(keys, uses_alt: false)
  edit screen = @screen
  @session
    .render((edit provider) => with ui.View = edit provider { screen.show() })
    .text()
    .replace("\u{a0}", " ")
}

fn Desk.texts(self) -> List<Text> { @screen.app.messages.map(message => message.text) }

test "a new exercise starts in the editor, where letters aren't commands" {
  var desk = Desk.new()
  expect desk.press("").contains("Type a message")
  expect desk.press("quiet and done").contains("1. quiet and done")
  expect not desk.session.has_quit()
  _ = desk.press("\rq")
  expect desk.session.has_quit()
}

test "messages can be added, edited and moved" {
  var desk = Desk.new()
  _ = desk.press("first\rnsecond\rnthird\r[[")
  expect desk.texts() == ["third", "first", "second"]
  _ = desk.press("[]\r!\r")
  expect desk.texts() == ["first", "third!", "second"]
}

test "deleted messages come back where they were" {
  var desk = Desk.new()
  _ = desk.press("first\rnsecond\rddd")
  expect desk.texts() == [""]
  _ = desk.press("uuu")
  expect desk.texts() == ["first", "second"]
}

test "the spoken version follows the typing" {
  var desk = Desk.new()
  expect desk.press("Tanker 2").contains("Tanker two /")
  screen = desk.press(" 4000 L")
  expect screen.contains("figures four zero zero zero L /") and screen.contains("• Tanker two")
}

test "warnings come and go with the typing" {
  var desk = Desk.new()
  screen = desk.press("Tanker 2 4000 L to Bell Road")
  expect screen.contains("Bell Road could be heard as Dell") and screen.contains("! 1. Tanker")
  expect screen.contains("Kept apart: 2 / 4000")
  expect not desk.press("\x17\x17Old Coach Road").contains("!")
}

test "an offer that's accepted applies to every message, until it's turned down" {
  var desk = Desk.new()
  expect desk.press("Bell Road is cut\rnavoid Bell Rd").contains("[ ] Spell Bell")
  screen = desk.press("\t ")
  expect screen.contains("[x] Spell Bell") and not screen.contains("!")
  expect desk.press("\x1b").contains("I spell Bell")
  expect desk.press("\x1b[A").contains("I spell Bell")
  screen_after = desk.press("w ")
  expect not screen_after.contains("I spell") and screen_after.contains("! 2. avoid")
}

test "the editor keeps a short form, and colours it for its full form" {
  var desk = Desk.new(with_short_forms)
  typed = "15ha SW of Bell Rd, the FCV and Kinglake Tkr 1"
  screen = desk.press(typed)
  expect screen.contains("15ha SW of Bell Rd") and screen.contains("• Bell Road")
  expect desk.texts() == [typed]
  shown = highlights(desk.screen.app.reading()).map(range => {
    "{typed[range.start..range.end]}{if range.style == risky { "!" } else { "" }}"
  })

  expect shown == ["15", "ha", "Bell!", "Rd!", "Kinglake", "Tkr", "1"]
}

test "the editor keeps a bar, and colours the right words after it" {
  var desk = Desk.new(with_short_forms)
  typed = "15ha | | near Bell|Rd  | Tkr 1"
  screen = desk.press(typed)
  expect screen.contains(typed) and screen.contains("• Bell Road") and desk.texts() == [typed]
  expect highlights(desk.screen.app.reading()).map(range => Text(typed[range.start..range.end]))
    == ["15", "ha", "Bell", "Rd", "Tkr", "1"]
}

test "one key accepts all of a message's offers" {
  var desk = Desk.new()
  screen = desk.press("Pumper 9 to Mill Lane\ta")
  expect screen.contains("I say again: Pumper nine") and screen.contains("I spell Mill")
}

// Returns the rows of the list of words.
fn words_on(screen: Str) -> List<Text> {
  screen.lines()
    .filter_map(line => line.find('[').map(at => Text(line[at..].cut_text("│").0.trim())))
}

const down = "\x1b[B"

test "p lists a message's words once each, in full, and without figures or codes" {
  var desk = Desk.new(with_short_forms)
  expect words_on(desk.press("Caller is Siobhan Kowalczyk on 2 Bell Rd\rp"))
    == ["Caller", "is", "Siobhan", "Kowalczyk", "on", "Bell", "Road"].map(word => "[ ] {word}")
  expect words_on(desk.press("\x1bnGo SW, GO 1AB-2SW ½ 21st Melway 45 K12\rp"))
    == ["[ ] Go", "[ ] south", "[ ] west", "[ ] Melway"]
  expect desk.press("\x1bn12\rp ").contains("This message has no words.")
}

test "p doesn't list a bar" {
  var desk = Desk.new(with_short_forms)
  expect words_on(desk.press("Caller is Siobhan | Kowalczyk\rp"))
    == ["Caller", "is", "Siobhan", "Kowalczyk"].map(word => "[ ] {word}")
}

test "a word that's marked is spelled at once, in every message, until it's unmarked" {
  var desk = Desk.new(with_short_forms)
  _ = desk.press("KOWALCZYK is safe\rnCaller is Siobhan Kowalczyk on 2 Bell Rd\r")
  before = desk.screen.app.script()
  screen = desk.press("p{down}{down}{down}{down}\x1b[A ")
  expect screen.contains("[x] Kowalczyk") and screen.contains("I spell Kowalczyk: /")
  _ = desk.press("\x1b")
  first = desk.press("\x1b[A")
  expect first.contains("I spell KOWALCZYK: /") and first.contains("• KOWALCZYK")
  expect first.contains("Nothing here is like another")
  expect words_on(desk.press("p")) == ["[x] KOWALCZYK", "[ ] is", "[ ] safe"]
  _ = desk.press(" ")
  expect desk.screen.app.script() == before
}

test "marks and offers are turned on and off separately" {
  var desk = Desk.new(with_short_forms)
  spelling = "I spell Bell:"
  expect desk.press("Bell Rd\rp \x1b").contains("[ ] Spell Bell")
  expect desk.press("w ").count(spelling) == 1
  expect desk.press(" ").count(spelling) == 1
  expect desk.press(" \x1bp ").count(spelling) == 1
  expect desk.press("\x1bw ").count(spelling) == 0
}

test "Esc comes back to the list of messages, wherever you go from the words" {
  var desk = Desk.new()
  _ = desk.press("{each("Ask for Jo", "")}\rp")
  _ = desk.press(each("", "\t", "s", "b"))
  expect desk.press("\x1b").contains("Messages")
  expect desk.session.focused_name() == "messages" or desk.screen.app.is_untouched()
}

test "all of the list's keys are shown in 80 columns" {
  var desk = Desk.new()
  screen = desk.press("first\rnsecond\rd")
  for key in ["enter edit", "p spell", "u undo", "b brigade", "s script", "q quit"] {
    expect screen.replace("\n", " ").contains(key)
  }
}

test "the help line says what a bar does, but only while a message is being typed" {
  var desk = Desk.new()
  for keys in ["", "Go|now", "\r\r"] {
    expect desk.press(keys).lines().last() == "escape done  | makes a pause"
  }

  expect not desk.press(each("\r", "\t", "\rp", "\rs", "\rb")).contains("makes a pause")
}

test "the script page has every message" {
  var desk = Desk.new()
  screen = desk.press("Tanker 1, go\rnTanker 2, stay\rs")
  expect screen.contains("MESSAGE 2")
    and screen.contains("(pause)")
    and screen.contains("[ ] Tanker one")
  expect desk.press("\x1b").contains("2. Tanker 2, stay")
  expect desk.session.focused_name() == "messages"
}

test "a road that's added to the list is checked against the messages" {
  var desk = Desk.new(brigade.template)
  expect not desk.press("go to Bell Road\r").contains("could be heard")
  expect desk.press("b").contains("[call signs]")
  _ = desk.press("Dell Road\r")
  expect desk.press("\x1b").contains("Bell Road could be heard as Dell")
}

test "a mistake in the list has to be mended before the messages are shown" {
  var desk = Desk.new("[roads]\nBell Road\n[call signs\nTanker 1")
  expect desk.press("").contains("line 3: the headings are")
  expect not desk.press("\x1b").contains("Messages")
  expect not desk.press("]").contains("line 3")
  expect desk.press("\x1b").contains("Type a message")
}

test "no keys crash the screen, at any size" (choices: List<u8>, columns: u8, rows: u8) {
  var desk = Desk.new()
  _ = desk.press("Pumper 5 2 crew to Bell Road\r")
  desk.session.resize((columns, rows % 50))
  for choice in choices.first_items(30) {
    events = desk.session.active_events()
    desk.session.send_event(events[choice % events.size])
    _ = desk.press("")
  }
}

test "Ctrl-S and Ctrl-R do nothing in a message" {
  var desk = Desk.new()
  before = desk.press("first\rnGo to Bell Road")
  expect desk.press(each("\x13", "\x12")) == before
  expect desk.press(" and wait there").contains("│ Go to Bell Road and wait there")
  _ = desk.press("\r")
  expect desk.texts() == ["first", "Go to Bell Road and wait there"]
}

test "Ctrl-S and Ctrl-R do nothing on the brigade's page" {
  var desk = Desk.new(brigade.template)
  before = desk.press("first\rb")
  expect desk.press(each("\x13", "\x12")) == before
  _ = desk.press("Dell Road\r\x1b")
  expect desk.screen.app.vocabulary.brigade.words.any(word => word.name == "Dell Road")
}

fn every_key() -> List<tui.Key> {
  var keys: List<tui.Key> = [
    :enter,
    :tab,
    :backspace,
    :escape,
    :up,
    :down,
    :left,
    :right,
    :home,
    :end,
    :page_up,
    :page_down,
    :insert,
    :delete,
  ]
  for number in 1..=12 { keys.push(:function(number)) }
  for byte in u8(' ')..='~' { keys.push(:char(Char(byte))) }
  keys
}

// Returns what has been typed into the input with that name.
fn Desk.typed_in(self, input: Str) -> Text {
  if input == "editor" { @screen.app.text() } else { @screen.app.brigade_text }
}

test "no key hides what's being edited, or loses what's then typed into it" {
  (input, keys) = each(("editor", "Stay"), ("editor", "Stay\nput"), ("brigade", "Stay\rb"))
  mods = each(tui.Mods.all)
  var ready = Desk.new("[roads]\nBell Road\n"), harmful = List<tui.Key>()
  ready.session.resize((40, 14))
  _ = ready.press(keys)
  for key in every_key() {
    // This gives the terminal back to the shell, and a Session can't be resumed.
    if key == :char('z') and mods is :ctrl { continue }

    var desk = copy ready
    desk.session.send_event(:key(key, mods))
    screen = desk.press("")
    if desk.session.has_quit() or desk.session.focused_name() != input { continue }
    is_in_view = desk.typed_in(input).lines().all(line => screen.contains("│ {line}"))
    if not (is_in_view and desk.press("zulu").contains("zulu"))
        or not desk.typed_in(input).contains("zulu") {
      harmful.push(key)
    }
  }

  expect harmful == []
}
