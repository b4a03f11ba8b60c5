// The page on which the brigade's list is edited, as plain text.
import extra/term_ui as ui
import extra/tui { Editor, StyledRange }
import ./app { App }
import ./brigade { Mistake }
import ./styles { error, heading, muted }

pub type BrigadePage { editor: Editor }

// The cursor starts on the line that has a mistake, or else on the first blank one under a heading.
pub fn BrigadePage.new(app: App) -> BrigadePage {
  text = app.brigade_text
  lines = text.split('\n').list()
  first_heading = lines.find_where(line => line.starts_with("[")) else 0
  last_before_cursor = if app.list_state is :faulty(mistake) {
    mistake.line_number - 1
  } else {
    first_heading + (lines[first_heading..].find_where(line => line.is_blank()) else 0)
  }

  var editor = Editor.with_text(text, [])
  editor.set_cursor(lines[..=last_before_cursor].join("\n").size)
  BrigadePage { editor }
}

// Returns true when the user is done, and the list is in use.
pub fn BrigadePage.show(edit self, edit app: App) -> Bool {
  mistake: Mistake? = if app.list_state is :faulty(found) { found } else { none }
  ui.panel("The brigade's words", height: :fill, padding: (1, 0), () => ui.with_size((_, rows) => {
    _ = ui.command_input(
      "brigade",
      edit @editor,
      max_rows: max(rows, 2),
      validate: (_, _) => :incomplete(""),
      highlight: (before, after) => highlights(before + after, mistake),
    )
  }))

  if @editor.text() != app.brigade_text { app.set_brigade_text(@editor.text()) }

  if mistake is some(found) {
    ui.text("Mend {found.describe()}", style: error)
    if ui.is_pressed(:char('q'), mods: :ctrl, help: "quit") { ui.quit() }
    return false
  }

  if not ui.is_pressed(:escape, help: "done") { return false }
  app.use_brigade_list()
  app.list_state is :in_use
}

fn highlights(text: Str, mistake: Mistake?) -> List<StyledRange> {
  var ranges = List<StyledRange>(), start = 0
  for index, line in text.split('\n').list() {
    end = start + line.size
    if mistake?.line_number == index + 1 {
      ranges.push(StyledRange { start, end, style: error })
    } else if line.starts_with("#") or line.starts_with("[") {
      ranges.push(StyledRange { start, end, style: if line[0] == '#' { muted } else { heading } })
    }

    start = end + 1
  }

  ranges
}
