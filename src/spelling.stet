// Cleans up a name, a place or a trade, and cuts it into the words that are compared.
import unicode
import ./visible

// Unicode has no class for these, and counts some as letters.
fn is_apostrophe(char: Char) -> Bool {
  is_quote = char is '\'' | '‘' | '’' | '‛' | '\u{ff07}' | '\u{275b}' | '\u{275c}'
  is_accent_or_prime = char is '`' | '´' | '\u{ff40}' | '\u{2032}' | '\u{2035}'
  is_modifier = char is '\u{2b9}' | '\u{2bb}'..='\u{2bf}' | '\u{2c8}' | '\u{2ca}' | '\u{2cb}'
  is_of_another_script =
    char is '\u{55a}' | '\u{5f3}' | '\u{7f4}' | '\u{7f5}' | '\u{1fbd}' | '\u{1fbf}' | '\u{a78c}'
  is_quote or is_accent_or_prime or is_modifier or is_of_another_script
}

fn is_square_bracket(char: Char) -> Bool { char is '[' | ']' | '\u{ff3b}' | '\u{ff3d}' }

// Leaves out case, what doesn't show, and the marks that may come inside a word, as in
// "Eliz[abeth]".
pub fn simplified(name: Str) -> Text {
  // Most names need nothing else, and every frame compares many of them.
  if name.bytes.all(byte => byte is 'a'..='z' | 'A'..='Z' | '0'..='9' | ' ' | ',' | '.' | '-') {
    return name.lower_ascii()
  }

  var kept = ""
  for char in unicode.name_key(visible.text(name)).chars {
    if not is_apostrophe(char) and not is_square_bracket(char) { kept.push_char(char) }
  }

  kept
}

pub fn is_separator(char: Char) -> Bool {
  if char is 'a'..='z' { return false }  // Looking these up took a third of a frame's time.
  char.is_space() or unicode.is_punctuation_or_symbol(char)
}

pub fn split_words(simplified_name: Str) -> List<Text> {
  unicode.split_where(simplified_name, is_separator)
    .filter(word => not word.is_empty())
    .map(word => Text(word))
}

// "St. Mary's" is "st" and "marys".
pub fn words(name: Str) -> List<Text> { split_words(simplified(name)) }
