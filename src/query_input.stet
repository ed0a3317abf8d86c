// The line that the query is typed on.
//
// In term_ui's text_input, Backspace deletes all that shares a cell, such as a consonant and its
// vowel sign. Here it takes back one key, so that the list from before that key returns.
import unicode
import extra/tui { Editor, Event, Frame, Run, Style }
import ./query_syntax

pub const filter_style = Style { color: :yellow }

// Where the letter's bytes are in the line.
type TypedLetter { start: Size, end: Size }

pub type QueryInput {
  editor: Editor,
  // The letters that were typed since the last other edit or move, with the latest at the end.
  just_typed: List<TypedLetter>,
}

pub fn QueryInput.new() -> QueryInput { QueryInput { editor: Editor.new([]), just_typed: [] } }

pub fn QueryInput.text(self) -> Text { @editor.text() }

// Returns false for a key that isn't for editing.
pub fn QueryInput.handle(edit self, event: Event) -> Bool {
  match event {
    // There's only one line, and no history.
    :key(:up | :down | :enter, _) | :key(:char('j'), :ctrl) => return false
    :key(:char(letter), :plain) => @type_letter(letter)
    :key(:backspace, :plain) | :key(:char('h'), :ctrl) => @delete_letter()
    :paste(text) => return @pass_to_editor(:paste(on_one_line(text)))
    else => return @pass_to_editor(event)
  }

  true
}

fn QueryInput.type_letter(edit self, letter: Char) {
  (earlier, cursor) = (@text(), @editor.before_cursor.size)
  if not @editor.handle_event(:key(:char(letter), :plain)) { return }

  // It goes in short of the cursor if the last letter shares a cell with what came after that.
  start = min(cursor, @text().common_prefix(earlier).size)
  @just_typed.push(TypedLetter { start, end: start + letter.utf8_size() })
}

fn QueryInput.delete_letter(edit self) {
  if @just_typed.pop() is some(letter) {
    text = @text()
    @editor.set_text(text[..letter.start], text[letter.end..])
  } else {
    _ = @pass_to_editor(:key(:backspace, :plain))
  }
}

// A key that changes neither the text nor the cursor is no edit or move. So it's tried on a copy,
// or the editor would forget where in a cell the next letter goes.
fn QueryInput.pass_to_editor(edit self, event: Event) -> Bool {
  var editor = copy @editor
  is_handled = editor.handle_event(event)
  if editor.before_cursor != @editor.before_cursor or editor.after_cursor != @editor.after_cursor {
    @editor = editor
    @just_typed.clear()
  }

  is_handled
}

fn on_one_line(pasted: Str) -> Text {
  var text = pasted.replace("\r\n", "\n").replace("\r", "\n")
  while text.ends_with("\n") { _ = text.pop() }
  text.replace("\n", " ")
}

// A query that's too wide is scrolled, to keep the cursor in sight.
pub fn QueryInput.draw(self, edit frame: Frame) {
  cursor = tui.display_width(@editor.before_cursor)
  scrolled = max(cursor + 1 - frame.columns, 0)
  frame.put_row(-scrolled, 0, colored(@text()))
  frame.cursor = (cursor - scrolled, 0)
}

fn colored(text: Str) -> List<Run> {
  var runs = List<Run>(), done: Size = 0
  for span in query_syntax.filter_spans(text) {
    // An accent can share a cell with the space before it, and would be lost if they were parted.
    start = unicode.grapheme_start(text, span.start)
    end = unicode.grapheme_start(text, span.end)
    runs.push(Run { text: text[done..start] })
    runs.push(Run { text: text[start..end], style: filter_style })
    done = end
  }

  runs + [Run { text: text[done..] }]
}
