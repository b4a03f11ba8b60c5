// What the screen shows, and what each key does.
import extra/term_ui as ui
import extra/tui { Editor, Run, Style, StyledRange }
import ./app { App, Message }
import ./brigade_page { BrigadePage }
import ./details { is_in_detail }
import ./marks { Choice, choices_in }
import ./offers { Risk }
import ./reading { Reading }
import ./styles { caution, error, heading, muted, recognized, risky, settled }

type Page =
  | messages
  | words(Frozen<List<Choice>>)
  | script(lines: Frozen<List<Text>>)
  | brigade(BrigadePage)

pub type Screen {
  pub app: App,
  pub save_problems: List<Text> = [],
  page: Page = :messages,
  // Holds the cursor and the undo steps for the selected message.
  editor: Editor = Editor.new([]),
  selected_warning: Size = 0,
  selected_word: Size = 0,
}

pub fn Screen.new(take app: App) -> Screen {
  // Without the brigade's words, the script could split a call sign, so a mistake comes first.
  page: Page = if app.list_state is :in_use { :messages } else { :brigade(BrigadePage.new(app)) }
  Screen { app, page }
}

// This runs again after every key or timer, so change the state only inside a handler.
pub fn Screen.show(edit self) {
  // An input would search its history at these keys, in place of showing and editing its text.
  ui.intercept_keys(event => event is :key(:char('s' | 'r'), :ctrl))

  if edit @page is :brigade(page) {
    if page.show(edit @app) { @page = :messages }
  } else {
    if copy @page is :script(lines) { @script_page(lines) } else { @messages_page() }
    if ui.is_pressed(:char('q'), help: "quit") { ui.quit() }
  }

  for problem in @save_problems { ui.text("Not saved: {problem}", style: error) }
  help_line()
}

// The widget only lists shortcuts, and a bar is typed like any other character.
fn help_line() {
  if not ui.has_focus("editor") { return ui.key_help() }
  ui.row(gap: 2, () => {
    ui.key_help()
    ui.styled_text([
      Run { text: "|", style: heading },
      Run { text: " makes a pause", style: muted },
    ])
  })
}

fn Screen.script_page(edit self, lines: [Text]) {
  ui.panel("Reading script", padding: (1, 0), () => {
    if lines.is_empty() { ui.label("There are no messages yet.", style: muted) }
    ui.scroll_list("script", lines.size, position => {
      line = lines[position]
      said = line.trim_suffix("(pause)")
      style = if line.starts_with("MESSAGE") { heading } else { Style {} }
      ui.styled_text([Run { text: said, style }, Run { text: line[said.size..], style: muted }])
    })
  })

  if ui.is_pressed(:escape, help: "back") or ui.is_pressed(:char('s')) { @page = :messages }
}

fn Screen.messages_page(edit self) {
  ui.row(height: :fill, () => {
    ui.column(width: :fill, () => {
      if copy @page is :words(choices) {
        @word_list(choices)
      } else {
        @message_list()
        @message_editor()
        @warning_list()
      }
    })

    spoken_version(@app)
  })

  if @page is :words(_) and ui.is_pressed(:escape, help: "back") {
    @page = :messages
    ui.focus("messages")
  }

  if @app.is_untouched() { ui.autofocus("editor") }
  if ui.is_pressed(:char('b'), help: "brigade") { @page = :brigade(BrigadePage.new(@app)) }
  if ui.is_pressed(:char('s'), help: "script") {
    @page = :script(Frozen.of(@app.script().lines().map(line => Text(line))))
  }
}

fn Screen.message_list(edit self) {
  ui.panel("Messages", height: :percent(30), () => {
    selected = ui.list("messages", @app.messages.size, @app.selected, position => {
      message_row(position + 1, @app.messages[position])
    })

    @app.select(selected)

    if ui.is_pressed(:enter, help: "edit") { ui.focus("editor") }
    if ui.is_pressed(:char('n'), help: "new") {
      @app.add_message()
      ui.focus("editor")
    }

    if ui.is_pressed(:char('w'), help: "warnings") { ui.focus("warnings") }
    if ui.is_pressed(:char('p'), help: "spell") {
      reading = @app.reading()
      @page = :words(Frozen.of(choices_in(reading.tokens, reading.details)))
      @selected_word = 0
      ui.focus("words")
    }

    if ui.is_pressed(:char('d'), help: "delete") { @app.delete_message() }
    if @app.can_undelete() and ui.is_pressed(:char('u'), help: "undo") { @app.undelete() }
    if ui.is_pressed(:char('[')) { @app.move_up() }
    if ui.is_pressed(:char(']')) { @app.move_down() }
  })
}

fn message_row(number: Int, message: Message) {
  mark = if message.reading.risks.any(risk => risk.is_open()) { "!" } else { " " }
  ui.styled_text(
    [
      Run { text: mark, style: caution },
      Run { text: " {number}. {message.text.replace("\n", " ")}" },
    ],
    wraps: false,
  )
}

fn Screen.message_editor(edit self) {
  // Another message has been selected.
  if @editor.text() != @app.text() { @editor = Editor.with_text(@app.text(), []) }

  ui.panel("Message {@app.selected + 1}", height: :fit, padding: (1, 0), () => {
    marks = highlights(@app.reading())
    is_entered = ui.command_input(
      "editor",
      edit @editor,
      placeholder: "Type a message",
      max_rows: 5,
      highlight: (before, after) => if before + after == @app.text() { marks } else { [] },
    )
    if @editor.text() != @app.text() { @app.set_text(@editor.text()) }
    if is_entered or ui.is_pressed(:escape, help: "done") { ui.focus("messages") }
  })
}

// Shows what's kept in one piece, and what's risky.
fn highlights(reading: Reading) -> List<StyledRange> {
  var ranges = List<StyledRange>()
  for at, typed in reading.typed_extents {
    is_risky = reading.risks.any(
      risk => risk.is_open() and risk.warning.span.start <= at < risk.warning.span.end
    )
    if is_risky or is_in_detail(reading.details, at) {
      style = if is_risky { risky } else { recognized }

      // All the words of a full form are shown by its one short form.
      if edit ranges.last() is some(last) and last.start == typed.start {
        if is_risky { last.style = style }
      } else {
        ranges.push(StyledRange { start: typed.start, end: typed.end, style })
      }
    }
  }

  ranges
}

fn Screen.warning_list(edit self) {
  title = if ui.has_focus("editor") { "Warnings (press Tab)" } else { "Warnings" }
  ui.panel(title, height: :fill, padding: (1, 0), () => {
    reading = @app.reading()
    if reading.risks.is_empty() {
      ui.text("Nothing here is like another of the brigade's words.", style: muted)
    }

    @selected_warning = ui.list("warnings", reading.risks.size, @selected_warning, position => {
      warning_row(reading.risks[position], reading)
    })

    separations = reading.separations()
    if not separations.is_empty() {
      ui.label("Kept apart: {separations.join(", ")}", style: recognized)
    }

    if reading.risks.get(@selected_warning) is some(risk) and risk.offer is not :already_paused {
      help = if risk.is_accepted { "turn down" } else { "accept" }
      if ui.is_pressed(:char(' '), help: help) or ui.is_pressed(:enter) {
        @app.set_accepted(risk.key, not risk.is_accepted)
      }
    }

    if ui.is_pressed(:char('a'), help: "accept all") { @app.accept_all() }
    if ui.is_pressed(:escape, help: "back") { ui.focus("messages") }
  })
}

fn warning_row(risk: Risk, reading: Reading) {
  box = if risk.is_accepted { "[x]" } else { "[ ]" }
  offer = match risk.offer {
    :spell(positions) => "{box} Spell {positions.map(at => reading.tokens[at].text).join(" ")}"
    :say_again => "{box} Say it twice"
    :already_paused => "A pause keeps them apart"
  }

  ui.text(risk.warning.describe(reading.tokens))
  ui.label("  {offer}", style: if risk.is_open() { caution } else { settled })
}

fn Screen.word_list(edit self, choices: [Choice]) {
  ui.panel("Words to spell in message {@app.selected + 1}", height: :fill, padding: (1, 0), () => {
    if choices.is_empty() { ui.text("This message has no words.", style: muted) }
    @selected_word = ui.list("words", choices.size, @selected_word, position => {
      choice = choices[position]
      ui.label("{if @app.marks.has(choice.mark) { "[x]" } else { "[ ]" }} {choice.text}")
    })

    if choices.get(@selected_word) is some(choice) {
      is_marked = @app.marks.has(choice.mark)
      if ui.is_pressed(:char(' '), help: if is_marked { "unmark" } else { "mark" }) {
        @app.set_marked(choice.mark, not is_marked)
      }
    }
  })
}

fn spoken_version(app: App) {
  ui.panel(
    "Say, pausing at each /",
    width: :fill,
    padding: (1, 0),
    () => ui.component("{app.selected}", () => {
      ui.scroll("spoken", () => {
        (reading, alphabet) = (app.reading(), app.vocabulary.brigade.alphabet)
        for line in reading.lines(alphabet) {
          ui.styled_text([Run { text: line }, Run { text: "\u{a0}/", style: muted }])
        }

        read_back = reading.read_back(alphabet)
        if read_back.is_empty() { return }
        ui.label("")
        ui.label("To be repeated back", style: heading)
        for item in read_back { ui.text("• {item}") }
      })
    }),
  )
}
