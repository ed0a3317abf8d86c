// What the screen shows, and what each key does.
import extra/term_ui as ui
import extra/tui { Style }
import ./picker { Picker }

// The list never has the focus, so its cursor is drawn as an inactive selection.
pub const theme = ui.Theme { inactive_selection: Style { reverse: true } }

pub data App {
  picker: Picker,
  // Whether the user ended with Enter, and didn't cancel.
  is_accepted: Bool = false,
}

pub fn show(edit app: App) {
  ui.intercept_keys(event => handle_key(edit app, event))
  row = ui.list("paths", app.picker.paths.size, app.picker.cursor, takes_focus: false, at => {
    ui.label(app.picker.paths[at])
  })

  app.picker.move_to(row)
  ui.label("Enter pick  Esc cancel", style: theme.muted)
}

// Returns false for a key that's left to the widgets.
fn handle_key(edit app: App, event: tui.Event) -> Bool {
  match event {
    // An Enter that was typed before the screen appeared arrives as Ctrl-J.
    :key(:enter, :plain) | :key(:char('j'), :ctrl) => accept(edit app)
    :key(:escape, :plain) => ui.quit()
    else => return false
  }

  true
}

fn accept(edit app: App) {
  if app.picker.selection().is_empty() { return }
  app.is_accepted = true
  ui.quit()
}
