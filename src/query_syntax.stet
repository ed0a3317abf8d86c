// Reads what was typed on the query line.

pub data Query {
  // The words, joined in the order typed.
  letters: Text = "",
}

// A character after a backslash is escaped, and so is always ordinary.
type Token = bare(Char) | escaped(Char)

data Word { tokens: List<Token> = [] }

pub fn parse(text: Str) -> Query {
  var query = Query {}
  for word in words_of(text) { query.letters.add(spelled(word.tokens)) }

  query
}

// A backslash at the end has nothing to escape, so it leaves no token.
fn words_of(text: Str) -> List<Word> {
  var words = List<Word>(), word = Word {}, is_escaped = false
  for char in text.chars {
    if is_escaped {
      word.tokens.push(:escaped(char))
      is_escaped = false
    } else if char == '\\' {
      is_escaped = true
    } else if char == ' ' {
      words.push(replace(edit word, Word {}))
    } else {
      word.tokens.push(:bare(char))
    }
  }

  words + [word]
}

fn spelled(tokens: [Token]) -> Text {
  var text = ""
  for token in tokens {
    match token {
      :bare(char) | :escaped(char) => text.push_char(char)
    }
  }

  text
}
