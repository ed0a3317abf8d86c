// What the screen shows, and what each key does.
import extra/term_ui as ui
import extra/tui { Run, Style }
import ./path_row
import ./picker { Picker }
import ./preview { Preview }
import ./query_input { QueryInput }
import ./ranking { File }
import ./scoring

// The list never has the focus, so its cursor is drawn as an inactive selection.
pub const theme = ui.Theme { inactive_selection: Style { reverse: true } }

const mark_style = Style { color: :green, bold: true }

// Stands in the mark's place on a row's later lines, so that they aren't taken for other files.
const continuation = Run { text: "↳ ", style: theme.muted }

const hint = "letters  'has  !not  ^start  end$"

const scrollbar_width = 1
const scroll_rows = 5

// The query, the panels' two borders, one line of the list and the key help.
const reserved_rows = 5

pub data App {
  picker: Picker,
  input: QueryInput = QueryInput.new(),
  // The view runs several times for each key, so a file is only read when the cursor comes to it.
  previewed_path: Text? = none,
  preview: Preview = Preview {},
  // Whether the user ended with Enter, and didn't cancel.
  is_accepted: Bool = false,
}

// `load_all_files` is given the picker's files, and returns them with the ignored ones among them,
// or none if the program is being stopped.
pub fn show(
  edit app: App,
  load_preview: fn(Str) -> Preview,
  load_all_files: fn([File]) -> List<File>?,
) {
  ui.intercept_keys(event => handle_key(edit app, event, load_all_files))
  ui.with_size((columns, rows) => {
    query_line(app.input, app.picker)
    ui.row(height: :fill, () => {
      ui.panel("Files", width: :fill, height: :fill, () => file_list(edit app.picker))
      ui.panel("Preview", width: :fill, height: :fill, () => preview_pane(edit app, load_preview))
    })

    // This comes after the list, which may move the cursor.
    cursor_path(app.picker, columns, rows)
    status_line(app.picker)
  })
}

fn query_line(input: QueryInput, picker: Picker) {
  ui.row(gap: 1, padding: (1, 0), () => {
    ui.label(">", style: theme.focus)
    ui.canvas(height: :fixed(1), (edit frame) => {
      if picker.query == "" { frame.put(0, 0, hint, theme.muted) }
      input.draw(edit frame)
    })

    if picker.shows_ignored { ui.label("+ignored", style: theme.muted) }
    ui.label(
      "{picker.list.hits.size.with_commas()}/{picker.files.size.with_commas()}",
      style: theme.muted,
    )
  })
}

fn why_empty(picker: Picker) -> Str {
  if picker.files.is_empty() { return "No files here" }
  if picker.list.unfiltered.is_empty() {
    "No path has those letters"
  } else {
    "No path passes the filters"
  }
}

fn file_list(edit picker: Picker) {
  if picker.list.hits.is_empty() { return ui.label(why_empty(picker), style: theme.muted) }

  ui.with_size((columns, _) => {
    cursor = ui.list("files", picker.list.hits.size, picker.cursor, takes_focus: false, row => {
      mark = if picker.is_marked_at(row) {
        Run { text: "* ", style: mark_style }
      } else {
        Run { text: "  " }
      }

      room = columns - mark.text.size - scrollbar_width
      lines = path_row.lines(scoring.composed(picker.path_at(row)), picker.highlights_at(row), room)
      for index, line in lines {
        ui.styled_text([if index == 0 { mark } else { continuation }] + line, wraps: false)
      }
    })

    picker.move_to(cursor)
  })
}

fn preview_pane(edit app: App, load_preview: fn(Str) -> Preview) {
  if app.picker.list.hits.is_empty() { return }
  path = app.picker.path_at(app.picker.cursor)
  if app.previewed_path != path {
    app.preview = load_preview(path)
    app.previewed_path = path
  }

  // Naming the list after the file makes each preview start at its top.
  name = "preview of {path}"
  lines = app.preview.lines
  number_width = "{lines.size}".size
  ui.scroll_list(name, lines.size + 1, takes_focus: false, row => {
    if row < lines.size {
      ui.row(gap: 1, () => {
        ui.label("{row + 1}", style: theme.muted, align: :right, width: :fixed(number_width))
        ui.label(lines[row], width: :fill)
      })
    } else if app.preview.note is some(note) {
      ui.text(note, style: theme.muted)
    }
  })

  if ui.is_pressed(:down, mods: :shift) { ui.scroll_by(name, scroll_rows) }
  if ui.is_pressed(:up, mods: :shift) { ui.scroll_by(name, -scroll_rows) }
}

// Two rows can be shortened to the same letters, so this says which file Enter would pick.
fn cursor_path(picker: Picker, screen_columns: Size, screen_rows: Size) {
  if picker.list.hits.is_empty() { return }
  path = scoring.composed(picker.path_at(picker.cursor))
  max_lines = min(screen_rows / 3, screen_rows - reserved_rows)
  for line in path_row.in_full(path, screen_columns, max_lines) {
    ui.styled_text(line, wraps: false)
  }
}

fn status_line(picker: Picker) {
  ui.row(gap: 2, padding: (1, 0), () => {
    if not picker.marks.is_empty() {
      hidden = picker.hidden_mark_count()
      detail = if hidden > 0 { " ({hidden} hidden)" } else { "" }
      ui.label("{picker.marks.size} marked{detail}", style: mark_style)
    }

    // The count of marks can push the end of this off the screen, so the least needed key is last.
    ui.label(
      "Enter pick  Tab mark  Esc cancel  Ctrl-G ignored  Shift-↑↓ scroll preview",
      style: theme.muted,
      width: :fill,
    )
  })
}

// Returns false for a key that's left to the widgets. Esc never gets here (keyboard.stet).
fn handle_key(edit app: App, event: tui.Event, load_all_files: fn([File]) -> List<File>?) -> Bool {
  match event {
    // An Enter that was typed before the program started arrives as Ctrl-J.
    :key(:enter, :plain) | :key(:char('j'), :ctrl) => accept(edit app)
    :key(:char('n'), :ctrl) => app.picker.move_down()
    :key(:char('p'), :ctrl) => app.picker.move_up()
    :key(:char('g'), :ctrl) => toggle_ignored(edit app.picker, load_all_files)
    :key(:tab, :plain) => {
      app.picker.toggle_mark()
      app.picker.move_down()
    }
    :key(:tab, :shift) => {
      app.picker.toggle_mark()
      app.picker.move_up()
    }
    else => return app.edit_query(event)
  }

  true
}

// Returns false for a key that isn't for editing.
fn App.edit_query(edit self, event: tui.Event) -> Bool {
  if not @input.handle(event) { return false }
  @picker.set_query(@input.text())
  true
}

pub fn App.paste(edit self, text: Str) { _ = @edit_query(:paste(text)) }

// Keys that are typed while the files load wait their turn, so they act on the new list.
fn toggle_ignored(edit picker: Picker, load_all_files: fn([File]) -> List<File>?) {
  if picker.other_files is none {
    all_files = load_all_files(picker.files) else return ui.quit()
    picker.set_all_files(all_files)
  }

  picker.toggle_ignored()
}

fn accept(edit app: App) {
  if app.picker.selection().is_empty() { return }
  app.is_accepted = true
  ui.quit()
}
