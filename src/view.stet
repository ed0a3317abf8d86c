// What the screen shows, and what each key does.
import extra/term_ui as ui
import extra/tui { Run, Style }
import ./path_row
import ./picker { Picker }

// The list never has the focus, so its cursor is drawn as an inactive selection.
pub const theme = ui.Theme { inactive_selection: Style { reverse: true } }

const mark_style = Style { color: :green, bold: true }

pub data App {
  picker: Picker,
  // Whether the user ended with Enter, and didn't cancel.
  is_accepted: Bool = false,
}

pub fn show(edit app: App) {
  ui.intercept_keys(event => handle_key(edit app, event))
  query_line(edit app.picker)
  ui.panel("Files", height: :fill, () => file_list(edit app.picker))
  status_line(app.picker)
}

fn query_line(edit picker: Picker) {
  ui.row(gap: 1, padding: (1, 0), () => {
    ui.label(">", style: theme.focus)
    var typed = copy picker.query
    _ = ui.text_input("query", edit typed, placeholder: "a few letters of a path")
    picker.set_query(typed)
    ui.label(
      "{picker.hits.size.with_commas()}/{picker.files.size.with_commas()}",
      style: theme.muted,
    )
  })
}

fn file_list(edit picker: Picker) {
  if picker.hits.is_empty() {
    message = if picker.files.is_empty() { "No files here" } else { "No path has those letters" }
    return ui.label(message, style: theme.muted)
  }

  cursor = ui.list("files", picker.hits.size, picker.cursor, takes_focus: false, row => {
    mark = Run { text: if picker.is_marked_at(row) { "* " } else { "  " }, style: mark_style }
    path = path_row.runs(picker.path_at(row), picker.highlights_at(row))
    ui.styled_text([mark] + path, wraps: false)
  })

  picker.move_to(cursor)
}

fn status_line(picker: Picker) {
  ui.row(gap: 2, padding: (1, 0), () => {
    if not picker.marks.is_empty() {
      hidden = picker.hidden_mark_count()
      detail = if hidden > 0 { " ({hidden} hidden)" } else { "" }
      ui.label("{picker.marks.size} marked{detail}", style: mark_style)
    }

    ui.label("Enter pick  Tab mark  Esc cancel", style: theme.muted, width: :fill)
  })
}

// Returns false for a key that's left to the widgets.
fn handle_key(edit app: App, event: tui.Event) -> Bool {
  match event {
    // An Enter that was typed before the screen appeared arrives as Ctrl-J.
    :key(:enter, :plain) | :key(:char('j'), :ctrl) => accept(edit app)
    :key(:escape, :plain) => ui.quit()
    :key(:char('n'), :ctrl) => app.picker.move_down()
    :key(:char('p'), :ctrl) => app.picker.move_up()
    :key(:tab, :plain) => {
      app.picker.toggle_mark()
      app.picker.move_down()
    }
    :key(:tab, :shift) => {
      app.picker.toggle_mark()
      app.picker.move_up()
    }
    else => return false
  }

  true
}

fn accept(edit app: App) {
  if app.picker.selection().is_empty() { return }
  app.is_accepted = true
  ui.quit()
}
