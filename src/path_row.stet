// Draws a path on one row, with some of its letters lit.
import printf
import unicode
import extra/tui { Run, Style }

pub const lit_style = Style { color: :magenta, bold: true, underline: true }

const ellipsis = Run { text: "…", style: Style { dim: true } }

// `highlights` counts characters, not bytes. A path that's wider than `columns` loses letters that
// aren't lit, from the left, so that the lit ones and the file's name stay in sight.
pub fn runs(path: Str, highlights: [Size], columns: Int) -> List<Run> {
  whole = whole_runs(path, highlights)
  var excess = tui.row_width(whole) - columns, row = List<Run>()
  for run in whole {
    width = tui.display_width(run.text)
    if excess <= 0 or width <= 1 or run.style == lit_style {
      row.push(run)
    } else {
      rest = without_start(run.text, excess + 1)
      row.extend([ellipsis, Run { text: rest }])
      excess -= width - (1 + tui.display_width(rest))
    }
  }

  row
}

// A letter and its accents share a cell, so they're lit together.
fn whole_runs(path: Str, highlights: [Size]) -> List<Run> {
  var row = List<Run>(), start = 0
  for grapheme in unicode.graphemes(path) {
    end = start + grapheme.char_count()
    style = if highlights.any(at => start <= at < end) { lit_style } else { Style {} }
    text = printf.replace_control_chars(grapheme)
    if edit row.last() is some(last) and last.style == style {
      last.text.add(text)
    } else {
      row.push(Run { text, style })
    }

    start = end
  }

  row
}

// Leaves out at least `columns` columns, or else all of the text.
fn without_start(text: Str, columns: Int) -> Str {
  var graphemes = unicode.graphemes(text), removed = 0
  while removed < columns and graphemes.next() is some(grapheme) {
    removed += tui.display_width(grapheme)
  }

  graphemes.rest
}
