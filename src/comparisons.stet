// Reads a comparison's operator from its source, where the bytecode may have the opposite one.

// Whether the last `is` or `in` of a comparison is an `is not` or a `not in`.
pub fn is_negated(comparison: Str) -> Bool {
  var has_not = false, previous = ""
  for word in outer_words(comparison).words() {
    match word {
      "is" => has_not = false
      "not" => has_not = true
      "in" => has_not = previous == "not"
      else => {}
    }

    previous = word
  }

  has_not
}

// Returns the names and keywords that are outside all brackets, strings and comments, with spaces
// in place of the rest.
fn outer_words(source: Str) -> Text {
  var words = "", depth = 0, at = 0
  while source.get(at) is some(byte) {
    if byte is '(' | '[' | '{' { depth += 1 }
    if byte is ')' | ']' | '}' { depth -= 1 }
    is_in_word = depth == 0 and (byte.is_letter() or byte.is_digit() or byte == '_' or byte > 127)
    words.push(if not is_in_word { ' ' } else if byte > 127 { '_' } else { byte })
    at += match byte {
      '#' => source.bytes[at..].find_or_end('\n')
      '\'' | '"' => string_size(source.bytes[at..])
      else => 1
    }
  }

  words
}

// Returns the size of the string literal with which the source begins.
fn string_size(source: [u8]) -> Int {
  is_triple = source.starts_with([source[0]; 3])
  quote = source[..if is_triple { 3 } else { 1 }]
  var at = quote.size
  while at < source.size and not source[at..].starts_with(quote) {
    at += if source[at] == '\\' { 2 } else { 1 }
  }

  at + quote.size
}
