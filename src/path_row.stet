// Draws a path as a row of the list, with some of its letters lit, or in full below the list.
import printf
import unicode
import extra/tui { Run, Style }

pub const lit_style = Style { color: :magenta, bold: true, underline: true }

const ellipsis = Run { text: "…", style: Style { dim: true } }

// `highlights` counts characters, not bytes. A path that's wider than `columns` loses letters that
// aren't lit, but none of a name that fits a row by itself. If it's still too wide, it gets as many
// lines as those letters need, and keeps as many of the others as fit on those.
pub fn lines(path: Str, highlights: [Size], columns: Int) -> List<List<Run>> {
  (start, name) = whole_runs(path, highlights, kept_name(path, columns))
  least_width = tui.row_width(shortened(start, name, 0))
  if least_width <= columns or columns <= 0 { return [shortened(start, name, columns)] }

  wrapped(shortened(start, name, least_width.round_up(columns)), columns)
}

// Returns the file's own name, or nothing if it's wider than a row by itself.
fn kept_name(path: Str, columns: Int) -> Str {
  name = path.cut_last('/').1 else path
  if tui.display_width(printf.replace_control_chars(name)) <= columns { name } else { "" }
}

// Letters go from the left of `start`, so that those nearest to the path's end are the last to go.
fn shortened(start: [Run], name: [Run], columns: Int) -> List<Run> {
  claim result.filter(run => run.style == lit_style)
    == (start + name).filter(run => run.style == lit_style)
  claim result.size >= name.size and result[result.size - name.size..] == name

  var excess = tui.row_width(start) + tui.row_width(name) - columns, row = List<Run>()
  for run in start {
    width = tui.display_width(run.text)
    if excess <= 0 or width <= 1 or run.style == lit_style {
      row.push(run)
    } else {
      rest = without_start(run.text, excess + 1)
      row.extend([ellipsis, Run { text: rest }])
      excess -= width - (1 + tui.display_width(rest))
    }
  }

  row + name
}

// A path that needs more than `max_lines` loses as few letters as it can, from its middle.
pub fn in_full(path: Str, columns: Int, max_lines: Int) -> List<List<Run>> {
  claim result.size <= max(max_lines, 0)

  if columns <= 0 or max_lines <= 0 { return [] }
  whole = printf.replace_control_chars(path)
  var drawn = wrapped([Run { text: whole }], columns)
  var kept_width = min(tui.display_width(whole), columns * max_lines)

  // This can take several tries, since a wide letter may leave the end of a line unused.
  while drawn.size > max_lines {
    kept_width -= 1
    drawn = wrapped(without_middle(whole, kept_width), columns)
  }

  drawn
}

// Keeps at most `kept_width` columns of a wider text, half from each end.
fn without_middle(text: Str, kept_width: Size) -> List<Run> {
  start = tui.truncate(text, kept_width / 2 + 1).trim_suffix(ellipsis.text)
  end = without_start(text, tui.display_width(text) - (kept_width - tui.display_width(start)))
  [Run { text: start }, ellipsis, Run { text: end }]
}

// tui.wrap is for prose, and would let a lit space pass the edge.
fn wrapped(row: [Run], columns: Int) -> List<List<Run>> {
  var full_lines = List<List<Run>>(), line = List<Run>(), used = 0
  for run in row {
    for grapheme in unicode.graphemes(run.text) {
      width = tui.display_width(grapheme)
      if used > 0 and used + width > columns {
        full_lines.push(replace(edit line, []))
        used = 0
      }

      add_text(edit line, grapheme, run.style)
      used += width
    }
  }

  full_lines + [line]
}

fn add_text(edit row: List<Run>, text: Str, style: Style) {
  if edit row.last() is some(last) and last.style == style {
    last.text.add(text)
  } else {
    row.push(Run { text, style })
  }
}

// Returns the runs before `name`, which the path ends with, and then that name's. A letter and its
// accents share a cell, so they're lit together.
fn whole_runs(path: Str, highlights: [Size], name: Str) -> (List<Run>, List<Run>) {
  name_start = path.char_count() - name.char_count()
  var before_name = List<Run>(), in_name = List<Run>(), start = 0
  for grapheme in unicode.graphemes(path) {
    end = start + grapheme.char_count()
    style = if highlights.any(at => start <= at < end) { lit_style } else { Style {} }
    edit row = if end <= name_start { before_name } else { in_name }
    add_text(edit row, printf.replace_control_chars(grapheme), style)
    start = end
  }

  (before_name, in_name)
}

// Leaves out at least `columns` columns, or else all of the text.
fn without_start(text: Str, columns: Int) -> Str {
  var graphemes = unicode.graphemes(text), removed = 0
  while removed < columns and graphemes.next() is some(grapheme) {
    removed += tui.display_width(grapheme)
  }

  graphemes.rest
}
