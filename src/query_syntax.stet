// Reads what was typed on the query line.
import unicode
import ./filter { Filter }
import ./scoring { letters_of }

pub data Query {
  // The plain words, joined in the order typed.
  letters: Text = "",
  filters: List<Filter> = [],
}

// A character after a backslash is escaped, and so is always ordinary.
type Token = bare(Char) | escaped(Char)

// Where some bytes are in the query's text.
pub data Span { start: Size, end: Size }

data Word { tokens: List<Token>, span: Span }

pub fn parse(text: Str) -> Query {
  // A filter with no text would hide every path or none, so there's never one.
  claim every filter in result.filters {
    not filter.choices.is_empty() and every choice in filter.choices { not choice.is_empty() }
  }

  var query = Query {}
  for word in words_of(text) {
    match word.as_filter() {
      none => query.letters.add(spelled(word.tokens))
      some(filter) => if not filter.choices.is_empty() { query.filters.push(filter) }
    }
  }

  query
}

// Returns where the filters are, from left to right, even those that have no text yet.
pub fn filter_spans(text: Str) -> List<Span> {
  words_of(text).filter(word => word.as_filter() is not none).map(word => word.span)
}

// A backslash at the end has nothing to escape, so it leaves no token.
fn words_of(text: Str) -> List<Word> {
  var words = List<Word>(), tokens = List<Token>(), start: Size = 0, is_escaped = false
  for (at, char) in unicode.char_indices(text) {
    if is_escaped {
      tokens.push(:escaped(char))
      is_escaped = false
    } else if char == '\\' {
      is_escaped = true
    } else if char == ' ' {
      words.push(Word { tokens: replace(edit tokens, []), span: Span { start, end: at } })
      start = at + 1
    } else {
      tokens.push(:bare(char))
    }
  }

  words + [Word { tokens, span: Span { start, end: text.size } }]
}

// Returns none for a plain word, which is one with no signs.
fn Word.as_filter(self) -> Filter? {
  var text = @tokens[..]
  is_negated = text.first() is some(:bare('!'))
  if is_negated { text = text[1..] }

  at_start = text.first() is some(:bare('^'))
  if at_start or text.first() is some(:bare('\'')) { text = text[1..] }

  at_end = text.last() is some(:bare('$'))
  if at_end { text = text[..text.size - 1] }

  if text.size == @tokens.size { return none }
  choices = text.split_where(token => token == :bare('|')).map(part => letters_of(spelled(part)))
  Filter { choices: choices.filter(choice => not choice.is_empty()), at_start, at_end, is_negated }
}

fn spelled(tokens: [Token]) -> Text {
  var text = ""
  for token in tokens {
    match token {
      :bare(char) | :escaped(char) => text.push_char(char)
    }
  }

  text
}
