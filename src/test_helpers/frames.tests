// Reads the picker's screen as a user would see it.
import extra/tui { Frame, Style }
import ../path_row

pub fn is_lit(style: Style) -> Bool { style.color == path_row.lit_style.color }

// Returns the letters of each line inside the list's border, up to the last that isn't blank.
pub fn list_lines(frame: Frame) -> List<List<(Char, Style)>> {
  var lines = List<List<(Char, Style)>>()
  for runs in frame.runs() {
    cells = runs.flat_map(run => run.text.char_list().map(letter => (letter, run.style)))
    if cells.first()?.0 != '│' { continue }

    // The list ends at its border, or at its scrollbar.
    inside = cells[1..]
    end = inside.find_where(cell => cell.0 is '│' | '┃') else inside.size
    last = inside[..end].find_last_where(cell => cell.0 != ' ') else continue
    lines.push(copy inside[..=last])
  }

  lines
}

// Returns those lines as text, with the lit letters in brackets.
pub fn listed(frame: Frame) -> List<Text> {
  list_lines(frame).map(line => {
    letters = line.map(((letter, style)) => if is_lit(style) { "[{letter}]" } else { "{letter}" })
    copy letters.join("").replace("][", "").trim()
  })
}

pub fn top_line(frame: Frame) -> Text { frame.text().lines()[0].trim() }

// Returns the lines between the panels and the key help.
pub fn below_list(frame: Frame) -> List<Text> {
  lines = frame.runs().map(runs => runs.map(run => run.text).join(""))
  border = lines.find_last_where(line => line.starts_with("╰")) else panic("there are no panels")
  lines[border + 1..frame.rows - 1].map(line => copy line.trim_end())
}
