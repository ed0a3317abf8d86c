// Runs the view with no terminal. The tests that do so are in screens/, with a file for each
// subject.

fn fake_preview(path: Str) -> Preview {
  Preview {
    lines: List.filled_by(20, n => "<{path}> says {n + 1}."),
    note: "<{path}> says no more.",
  }
}

pub data Screen {
  app: App,
  session: ui.Session,
  all_files: List<File>,
  // How many times the view has asked for `all_files`.
  load_count: Int = 0,
}

pub fn Screen.new(
  paths: List<Text>,
  size: (Int, Int) = (80, 8),
  ignored: List<Text> = [],
) -> Screen {
  all_files = paths.map(path => File { path })
  picker = Picker.new(all_files.filter(file => not ignored.has(file.path)))
  Screen { app: App { picker }, session: ui.Session.new(size, theme), all_files }
}

pub fn Screen.press(edit self, keys: Str) -> tui.Frame {
  @session.send_keys(keys)
  @session.render((edit provider) => with ui.View = edit provider {
    show(edit @app, fake_preview, _ => {
      @load_count += 1
      @all_files
    })
  })
}
