// Draws a path as a row of the list, with some of its letters lit.
import printf
import unicode
import extra/tui { Run, Style }

pub const lit_style = Style { color: :magenta, bold: true, underline: true }

const ellipsis = Run { text: "…", style: Style { dim: true } }

// `highlights` counts characters, not bytes. A path that's wider than `columns` loses letters that
// aren't lit. If it's still too wide, it gets as many lines as its lit letters need, and keeps as
// many of the others as fit on those.
pub fn lines(path: Str, highlights: [Size], columns: Int) -> List<List<Run>> {
  whole = whole_runs(path, highlights)
  least_width = tui.row_width(shortened(whole, 0))
  if least_width <= columns or columns <= 0 { return [shortened(whole, columns)] }

  wrapped(shortened(whole, least_width.round_up(columns)), columns)
}

// Letters go from the left, so that the file's name is the last to lose any.
fn shortened(whole: [Run], columns: Int) -> List<Run> {
  claim result.filter(run => run.style == lit_style) == whole.filter(run => run.style == lit_style)

  var excess = tui.row_width(whole) - columns, row = List<Run>()
  for run in whole {
    width = tui.display_width(run.text)
    if excess <= 0 or width <= 1 or run.style == lit_style {
      row.push(run)
    } else {
      rest = without_start(run.text, excess + 1)
      row.extend([ellipsis, Run { text: rest }])
      excess -= width - (1 + tui.display_width(rest))
    }
  }

  row
}

// tui.wrap is for prose, and would let a lit space pass the edge.
fn wrapped(row: [Run], columns: Int) -> List<List<Run>> {
  var full_lines = List<List<Run>>(), line = List<Run>(), used = 0
  for run in row {
    for grapheme in unicode.graphemes(run.text) {
      width = tui.display_width(grapheme)
      if used > 0 and used + width > columns {
        full_lines.push(replace(edit line, []))
        used = 0
      }

      add_text(edit line, grapheme, run.style)
      used += width
    }
  }

  full_lines + [line]
}

fn add_text(edit row: List<Run>, text: Str, style: Style) {
  if edit row.last() is some(last) and last.style == style {
    last.text.add(text)
  } else {
    row.push(Run { text, style })
  }
}

// A letter and its accents share a cell, so they're lit together.
fn whole_runs(path: Str, highlights: [Size]) -> List<Run> {
  var row = List<Run>(), start = 0
  for grapheme in unicode.graphemes(path) {
    end = start + grapheme.char_count()
    style = if highlights.any(at => start <= at < end) { lit_style } else { Style {} }
    add_text(edit row, printf.replace_control_chars(grapheme), style)
    start = end
  }

  row
}

// Leaves out at least `columns` columns, or else all of the text.
fn without_start(text: Str, columns: Int) -> Str {
  var graphemes = unicode.graphemes(text), removed = 0
  while removed < columns and graphemes.next() is some(grapheme) {
    removed += tui.display_width(grapheme)
  }

  graphemes.rest
}
