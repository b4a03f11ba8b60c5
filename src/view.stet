// What the screen shows, and what each key does.
import extra/term_ui as ui
import extra/tui { Run, Style }
import ./app { App }

const muted = Style { dim: true }
const heading = Style { bold: true }

// This runs again after every key or timer, so change the state only inside a handler.
pub fn show(edit app: App) {
  ui.row(height: :fill, () => {
    ui.column(width: :fill, () => {
      message_list(edit app)
      message_editor(edit app)
    })

    spoken_version(app)
  })

  if app.is_untouched() { ui.autofocus("editor") }
  ui.key_help()
}

fn message_list(edit app: App) {
  ui.panel("Messages", () => {
    selected = ui.list("messages", app.messages.size, app.selected, position => {
      ui.label("{position + 1}. {app.messages[position].text}")
    })

    app.select(selected)

    if ui.is_pressed(:enter, help: "edit") { ui.focus("editor") }
    if ui.is_pressed(:char('n'), help: "new") {
      app.add_message()
      ui.focus("editor")
    }

    if ui.is_pressed(:char('d'), help: "delete") { app.delete_message() }
    if app.can_undelete() and ui.is_pressed(:char('u'), help: "undelete") { app.undelete() }
    if ui.is_pressed(:char('[')) { app.move_up() }
    if ui.is_pressed(:char(']')) { app.move_down() }
    if ui.is_pressed(:char('q'), help: "quit") { ui.quit() }
  })
}

fn message_editor(edit app: App) {
  ui.panel("Message {app.selected + 1}", height: :fit, () => {
    var text = copy app.text()
    is_entered = ui.text_input("editor", edit text, placeholder: "Type a message", max_rows: 5)
    if text != app.text() { app.set_text(text) }
    if is_entered or ui.is_pressed(:escape, help: "done") { ui.focus("messages") }
  })
}

fn spoken_version(app: App) {
  ui.panel("Say", width: :fill, padding: (1, 0), () => ui.component("{app.selected}", () => {
    ui.scroll("spoken", takes_focus: false, () => {
      reading = app.reading()
      for line in reading.lines(app.brigade.alphabet) {
        ui.styled_text([Run { text: line }, Run { text: " /", style: muted }])
      }

      read_back = reading.read_back(app.brigade.alphabet)
      if read_back.is_empty() { return }
      ui.label("")
      ui.label("To be repeated back", style: heading)
      for item in read_back { ui.text("• {item}") }
    })
  }))
}
