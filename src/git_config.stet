// Reads one setting from the text of a git config file, by the syntax in git-config(1).
import scan { Scanner }

const blank = ascii_set(" \t")
const space = ascii_set(" \t\r\n")
const key_letters = ascii_set_where(c => c.is_letter() or c.is_digit() or c == '-')
const section_letters = ascii_set_where(c => key_letters.has(c) or c == '.')

// Returns the last value of core.excludesFile. Every other setting is read too, since its value may
// go on to a line that looks like this one's.
pub fn excludes_file(config: Str) -> Text? {
  text = config.trim_prefix("\u{feff}").replace("\r\n", "\n")
  var scanner = scan.new(text), is_in_core = false, found: Text? = none
  loop {
    scanner.skip_while(space)
    match scanner.peek() {
      none => return found
      some('#' | ';') => _ = scanner.eat_until('\n')
      some('[') => is_in_core = read_header(edit scanner).equals_no_case_ascii("[core]")
      some('a'..='z' | 'A'..='Z') => {
        key = scanner.eat_while(key_letters)
        value = read_value(edit scanner)
        if is_in_core and key.equals_no_case_ascii("excludesFile") {
          found = value else fail scanner.error("excludesFile has no value")
        }
      }
      else => fail scanner.error("expected a section or a setting")
    }
  }
}

// Returns a header such as [core] or [remote "origin"], as it's written.
fn read_header(edit scanner: Scanner) -> Text {
  start = scanner.offset()
  _ = scanner.eat("[")
  if scanner.peek() == ']' { fail scanner.error("expected a section's name") }
  scanner.skip_while(section_letters)
  if not scanner.eat_while(blank).is_empty() { skip_subsection(edit scanner) }
  if not scanner.eat("]") { fail scanner.error("expected ]") }
  scanner.text_since(start)
}

fn skip_subsection(edit scanner: Scanner) {
  if not scanner.eat("\"") { fail scanner.error("expected a name in quotes") }
  while not scanner.eat("\"") {
    _ = scanner.eat("\\")
    if is_at_line_end(scanner) { fail scanner.error("a quote isn't closed") }
    _ = scanner.next()
  }
}

// Reads what follows a key. That's none for a key that stands alone, which means true.
fn read_value(edit scanner: Scanner) -> Text? {
  scanner.skip_while(blank)
  if is_at_line_end(scanner) { return none }
  if not scanner.eat("=") { fail scanner.error("expected =") }

  // Spaces outside quotes are held back, since they don't count at either end.
  var value = "", held_spaces = "", is_quoted = false
  while not is_at_line_end(scanner) and scanner.next() is some(letter) {
    match letter {
      '#' | ';' if not is_quoted => _ = scanner.eat_until('\n')
      ' ' | '\t' | '\r' if not is_quoted => if value != "" { held_spaces.push_char(letter) }
      else => {
        value.add(replace(edit held_spaces, ""))
        match letter {
          '"' => is_quoted = not is_quoted
          '\\' => value.add(read_escape(edit scanner))
          else => value.push_char(letter)
        }
      }
    }
  }

  if is_quoted { fail scanner.error("a quote isn't closed") }
  value
}

// Reads what follows a backslash. At the end of a line, it joins that to the next.
fn read_escape(edit scanner: Scanner) -> Text {
  match scanner.next() {
    none | some('\n') => ""
    some('n') => "\n"
    some('t') => "\t"
    some('b') => "\x08"
    some('"') => "\""
    some('\\') => "\\"
    else => fail scanner.error("an unknown escape")
  }
}

fn is_at_line_end(scanner: Scanner) -> Bool { scanner.peek() is none | some('\n') }
