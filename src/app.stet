// What the volunteer is working on. This module knows nothing about the screen.
import ./brigade { Brigade, Mistake }
import ./line_breaks { is_unwrapping_of }
import ./marks { mark_for }
import ./reading { Reading }
import ./script { script_text }
import ./speech { copied, typed }
import ./tokens { make_up }
import ./vocabulary { Vocabulary }

// The screen copies the App at each key, so what's large is frozen, and shared between the copies.
pub type Message { pub readonly text: Text, pub readonly reading: Frozen<Reading> }
  // The reading that's kept is of the text as it is now.
  claim @reading.without_bars.is_from(@text)
  claim is_unwrapping_of(@reading.unwrapped, @reading.without_bars.text)
  claim @reading.expansion.is_from(@reading.unwrapped.text)
  claim make_up(@reading.tokens, @reading.expansion.text)
  claim @reading.pieces.flat_map(piece => copied(piece.said)) == typed(@reading.tokens)

fn Message.new(text: Str, vocabulary: Vocabulary, accepted: [Text], marks: [Text]) -> Message {
  Message { text, reading: Frozen.of(Reading.of(text, vocabulary, accepted, marks)) }
}

// A deleted message, and the place to put it back.
data Deleted { position: Size, text: Text }

// Whether the brigade's list, as it's typed now, is the one that the messages were checked against.
pub type ListState = in_use | edited | faulty(Mistake)

pub type App {
  pub readonly brigade_text: Text,
  pub readonly list_state: ListState,
  pub readonly vocabulary: Frozen<Vocabulary>,
  pub readonly messages: List<Message>,
  pub readonly selected: Size = 0,
  // The keys of the risks whose offers have been taken up.
  pub readonly accepted: List<Text> = [],
  // The words that are spelled wherever they're typed.
  pub readonly marks: List<Text> = [],
  deleted: List<Deleted> = [],
}
  // There's always a message to type into.
  claim @selected < @messages.size

pub fn App.new(
  brigade_text: Str,
  texts: [Text],
  take accepted: List<Text>,
  take marks: List<Text> = [],
) -> App {
  // Each message needs a reading, so an empty brigade stands in for a list that has a mistake.
  var list_state = ListState.in_use
  parsed = brigade.parse(brigade_text) catch mistake {
    list_state = :faulty(mistake)
    Brigade {}
  }

  vocabulary = Frozen.of(Vocabulary.of(parsed))
  var messages = texts.map(text => Message.new(text, vocabulary, accepted, marks))
  if messages.is_empty() { messages.push(Message.new("", vocabulary, accepted, marks)) }
  App { brigade_text, list_state, vocabulary, messages, accepted, marks }
}

pub fn App.set_brigade_text(edit self, text: Str) {
  @brigade_text = text
  @list_state = :edited
  _ = brigade.parse(text) catch mistake { @list_state = :faulty(mistake) }
}

// Checks every message against the list, unless that has a mistake. It's too slow to do at each
// key.
pub fn App.use_brigade_list(edit self) {
  if @list_state is not :edited { return }
  parsed = brigade.parse(@brigade_text) catch mistake {
    @list_state = :faulty(mistake)
    return
  }

  @list_state = :in_use
  @vocabulary = Frozen.of(Vocabulary.of(parsed))
  for edit message in @messages {
    message = Message.new(message.text, @vocabulary, @accepted, @marks)
  }
}

pub fn App.is_untouched(self) -> Bool {
  @messages.size == 1 and @text().is_blank() and not @can_undelete()
}

pub fn App.text(self) -> Str { @messages[@selected].text }

pub fn App.reading(self) -> Frozen<Reading> { @messages[@selected].reading }

pub fn App.set_text(edit self, text: Str) {
  @messages[@selected] = Message.new(text, @vocabulary, @accepted, @marks)
}

pub fn App.select(edit self, position: Size) {
  require position < @messages.size

  @selected = position
}

// Starts a message after the selected one, unless that's still blank.
pub fn App.add_message(edit self) {
  if @text().is_blank() { return }
  @messages.insert(@selected + 1, Message.new("", @vocabulary, @accepted, @marks))
  @selected += 1
}

pub fn App.delete_message(edit self) {
  text = @messages.remove(@selected).text
  if not text.is_blank() { @deleted.push(Deleted { position: @selected, text }) }
  if @messages.is_empty() {
    @messages.push(Message.new("", @vocabulary, @accepted, @marks))
  }

  @selected = min(@selected, @messages.size - 1)
}

pub fn App.can_undelete(self) -> Bool { not @deleted.is_empty() }

pub fn App.undelete(edit self) {
  last = @deleted.pop() else return
  if @messages.size == 1 and @messages[0].text.is_blank() { @messages.clear() }
  @selected = min(last.position, @messages.size)
  @messages.insert(@selected, Message.new(last.text, @vocabulary, @accepted, @marks))
}

pub fn App.move_up(edit self) {
  if @selected == 0 { return }
  @messages.swap(@selected - 1, @selected)
  @selected -= 1
}

pub fn App.move_down(edit self) {
  if @selected + 1 == @messages.size { return }
  @messages.swap(@selected, @selected + 1)
  @selected += 1
}

// Takes up the offer for a risky phrase, or turns it down again, in every message.
pub fn App.set_accepted(edit self, key: Str, is_accepted: Bool) {
  @accepted.retain(other => other != key)
  if is_accepted { @accepted.push(key) }
  for edit message in @messages {
    if message.reading.risks.any(risk => risk.key == key) {
      message = Message.new(message.text, @vocabulary, @accepted, @marks)
    }
  }
}

// Has a word spelled, or no longer spelled, in every message.
pub fn App.set_marked(edit self, mark: Str, is_marked: Bool) {
  @marks.retain(other => other != mark)
  if is_marked { @marks.push(mark) }
  for edit message in @messages {
    if message.reading.tokens.any(token => mark_for(token) == mark) {
      message = Message.new(message.text, @vocabulary, @accepted, @marks)
    }
  }
}

// Takes up every offer in the selected message.
pub fn App.accept_all(edit self) {
  for risk in @reading().risks.filter(each => each.is_open()) { @set_accepted(risk.key, true) }
}

pub fn App.script(self) -> Text {
  script_text(@messages.map(message => message.reading), @vocabulary.brigade.alphabet)
}
