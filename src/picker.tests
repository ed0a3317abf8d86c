import ./model { Entry, Model }

const paths: List<Text> = ["a", "a/b", "a/Ba", "ab", "b/a", "b/b.a", "bAb", "é/b"]

table Letter | text: Str {
  a          | "a"
  b          | "b"
  capital_a  | "A"
  slash      | "/"
  accent     | "é"
}

type Step = add(Letter) | delete | down | up | toggle

fn Picker.rows(self) -> List<(Text, List<Size>)> {
  List.filled_by(@list.hits.size, row => (copy @path_at(row), @highlights_at(row)))
}

fn has_letters(path: Str, typed: [Letter]) -> Bool {
  var rest = path.char_list()
  for letter in typed {
    at = rest.find_where(char => "{char}" == letter.text or "{char}".lower_ascii() == letter.text)
      else return false
    rest.remove_range(0, at + 1)
  }

  true
}

test "any session keeps the rules" (steps: List<Step>) {
  var picker = Picker.new(paths.map(path => File { path }))
  var typed = List<Letter>(), marked = List<Text>(), cursor = 0
  var earlier_rows = List<List<(Text, List<Size>)>>()
  for step in steps {
    rows = picker.rows()
    match step {
      :add(letter) => {
        typed.push(letter)
        picker.set_query(picker.query + letter.text)
        earlier_rows.push(rows)
        cursor = 0
      }
      :delete => if typed.pop() is not none {
        picker.set_query(typed.map(letter => letter.text).join(""))
        expect earlier_rows.pop() == picker.rows()
        cursor = 0
      }
      :down => {
        picker.move_down()
        if cursor + 1 < rows.size { cursor += 1 }
      }
      :up => {
        picker.move_up()
        if cursor > 0 { cursor -= 1 }
      }
      :toggle => {
        picker.toggle_mark()
        if rows.get(cursor) is some((path, _)) {
          if marked.find(path) is some(at) { _ = marked.remove(at) } else { marked.push(path) }
        }
      }
    }

    shown = picker.rows().map(row => row.0)
    expect shown.sorted() == paths.filter(path => has_letters(path, typed)).sorted()
    expect picker.hidden_mark_count() == marked.count(path => not shown.has(path))
    expect picker.selection()
      == if marked.is_empty() { shown[cursor..].first_items(1) } else { marked[..] }
  }
}

test "every query of four letters, signs or spaces lists what a plain picker does" {
  keys: List<model.Letter> = [:a, :b, :space, :backslash, :bang, :quote, :caret, :dollar, :bar]
  names: List<Text> = ["a", "ab", "ba", "bab", "A b", "!a", "'b", "^a", "a$", "a|b", `b\a`]
  var picker = Picker.new(names.map(path => File { path }))
  var expected = Model { files: names.map(path => Entry { path }) }
  first = each(keys)
  for second in keys {
    for third in keys {
      for fourth in keys {
        expected.typed = [first, second, third, fourth]
        picker.set_query(model.spelled(expected.typed))
        expect (picker.query, picker.rows().map(row => row.0)) == (picker.query, expected.rows())
      }
    }
  }
}

test "toggling gives the list of a picker with no ignore rules, and toggling again the one before" (
  is_ignored: [Bool; 8],
  boosts: [u8; 8],
) {
  all_files = List.filled_by(paths.size, at => File { path: paths[at], boost: boosts[at] })
  kept = List.filled_by(paths.size, at => at).filter(at => not is_ignored[at])
  var picker = Picker.new(kept.map(at => all_files[at]))
  var without_rules = Picker.new(all_files)
  picker.set_all_files(all_files)
  for query in ["", "a", "ba", "!^b", "b a$", "z"] {
    picker.set_query(query)
    without_rules.set_query(query)
    before = picker.rows()
    for rows in [without_rules.rows(), before] {
      picker.move_down()
      picker.toggle_ignored()
      expect picker.rows() == rows and picker.query == query and picker.cursor == 0
    }
  }
}

test "marks stay on their files as the ignored ones come and go" {
  var picker = Picker.new([File { path: "b" }])
  picker.toggle_mark()
  picker.set_all_files([File { path: "a" }, File { path: "b" }])
  picker.toggle_ignored()
  expect not picker.is_marked_at(0) and picker.is_marked_at(1)

  picker.toggle_mark()
  for hidden in [1, 0, 1] {
    picker.toggle_ignored()
    expect picker.hidden_mark_count() == hidden and picker.selection() == ["b", "a"]
  }
}
