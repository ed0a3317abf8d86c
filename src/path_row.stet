// Draws a path with some of its letters lit.
import unicode
import extra/tui { Run, Style, StyledRange }

pub const lit_style = Style { color: :yellow, bold: true, underline: true }

// `highlights` counts characters, not bytes.
pub fn runs(path: Str, highlights: [Size]) -> List<Run> {
  var ranges = List<StyledRange>(), position = 0
  for (start, letter) in unicode.char_indices(path) {
    if highlights.has(position) {
      ranges.push(StyledRange { start, end: start + letter.utf8_size(), style: lit_style })
    }

    position += 1
  }

  tui.styled_runs(path, ranges)
}
