// Whether two records may mean the same person or place. One may say less than the other, or
// nothing at all, but a different spelling is a different name.
import unicode
import ./visible

// Unicode has no class for these, and counts some as letters.
fn is_apostrophe(char: Char) -> Bool {
  is_quote = char is '\'' | '‘' | '’' | '‛' | '\u{ff07}' | '\u{275b}' | '\u{275c}'
  is_accent_or_prime = char is '`' | '´' | '\u{ff40}' | '\u{2032}' | '\u{2035}'
  is_modifier = char is '\u{2b9}' | '\u{2bb}'..='\u{2bf}' | '\u{2c8}' | '\u{2ca}' | '\u{2cb}'
  is_of_another_script =
    char is '\u{55a}' | '\u{5f3}' | '\u{7f4}' | '\u{7f5}' | '\u{1fbd}' | '\u{1fbf}' | '\u{a78c}'
  is_quote or is_accent_or_prime or is_modifier or is_of_another_script
}

fn is_square_bracket(char: Char) -> Bool { char is '[' | ']' | '\u{ff3b}' | '\u{ff3d}' }

// Leaves out case, what doesn't show, and the marks that may come inside a word, as in
// "Eliz[abeth]".
fn plain(name: Str) -> Text {
  // Most names need nothing else, and every frame compares many of them.
  if name.bytes.all(byte => byte is 'a'..='z' | 'A'..='Z' | '0'..='9' | ' ' | ',' | '.' | '-') {
    return name.lower_ascii()
  }

  var kept = ""
  for char in unicode.name_key(visible.text(name)).chars {
    if not is_apostrophe(char) and not is_square_bracket(char) { kept.push_char(char) }
  }

  kept
}

fn parts_words(char: Char) -> Bool {
  if char is 'a'..='z' { return false }  // Looking these up took a third of a frame's time.
  char.is_space() or unicode.is_punctuation_or_symbol(char)
}

fn split_words(plain_name: Str) -> List<Text> {
  unicode.split_where(plain_name, parts_words)
    .filter(word => not word.is_empty())
    .map(word => Text(word))
}

// "St. Mary's" is "st" and "marys".
fn words(name: Str) -> List<Text> { split_words(plain(name)) }

// What comes twice has to be there twice, since Morgan Morgan isn't David Morgan.
fn includes(whole: [Text], parts: [Text]) -> Bool {
  parts.all(part => parts.count(each => each == part) <= whole.count(each => each == part))
}

fn one_includes_the_other(a: [Text], b: [Text]) -> Bool { includes(a, b) or includes(b, a) }

fn is_title(word: Str) -> Bool { word is "mr" | "mrs" }

// The shared name's last word, such as "lloyd-jones", and the parts between its hyphens.
type Surname { word: Text, parts: List<Text> }

fn Surname.new(shared_name: Str) -> Surname {
  name = plain(shared_name)
  (_, last) = unicode.split_suffix_where(
    unicode.trim_where(name, parts_words),
    char => not parts_words(char) or unicode.category(char) is :dash_punctuation,
  )

  parts = split_words(last)
  Surname { word: parts.join("-"), parts }
}

// The words of a name, in which this surname is one, whether it has its hyphens or spaces.
fn Surname.words_of(self, name: Str) -> List<Text> {
  if @parts.size < 2 { return words(name) }
  name.split(',').list().flat_map(piece => {
    var found = words(piece)
    for start in reverse 0..found.size {
      if found[start..].strip_prefix(@parts) is not none {
        found.remove_range(start + 1, start + @parts.size)
        found[start] = @word
      }
    }

    found
  })
}

// An index writes "Hale, Mary" for "Mary Hale".
fn with_surname_last(name: Str, surname: Surname) -> Text {
  (heading, some(rest)) = name.cut(',') else return name
  is_turned =
    surname.words_of(heading).filter(word => not is_title(word)) is [only] and only == surname.word
  if is_turned { "{rest}, {heading}" } else { name }
}

// A census gives the shared surname to a wife whose marriage record has her own. The same word may
// also be a forename, as Thomas is, so it counts unless something comes before it.
fn telling_words(name: Str, surname: Surname) -> List<Text> {
  var kept = if name.has(',') or name.has('?') {
    // A question mark stands in for a forename just as a title does.
    surname.words_of(with_surname_last(name, surname).replace("?", " mr "))
  } else {
    surname.words_of(name)
  }

  if kept.find_last_where(word => not is_title(word)) is some(last)
      and last > 0
      and kept[last] == surname.word {
    kept.truncate(last)
  }

  kept.retain(word => not is_title(word))
  kept
}

pub fn people_agree(a: Str, b: Str, shared_name: Str) -> Bool {
  if a.is_empty() or b.is_empty() or a == b { return true }
  surname = Surname(shared_name)
  one_includes_the_other(telling_words(a, surname), telling_words(b, surname))
}

// A name or a trade with no words agrees with any, so its agreeing shows nothing.
fn match_in_words(a: [Text], b: [Text]) -> Bool {
  not a.is_empty() and not b.is_empty() and one_includes_the_other(a, b)
}

// Whether two names agree, though neither would agree with just anyone.
pub fn people_match(a: Str, b: Str, shared_name: Str) -> Bool {
  if a.is_empty() or b.is_empty() { return false }
  surname = Surname(shared_name)
  match_in_words(telling_words(a, surname), telling_words(b, surname))
}

pub fn share_a_child(a: Str, b: Str, shared_name: Str) -> Bool {
  if a.is_empty() or b.is_empty() { return false }
  surname = Surname(shared_name)
  others = b.split(',').map(child => telling_words(child, surname))
  a.split(',').any(child => {
    told = telling_words(child, surname)
    others.any(other => match_in_words(told, other))
  })
}

// A word that comes twice in a trade says no more than it did once.
fn trade_words(trade: Str) -> List<Text> {
  var kept = List<Text>()
  for word in take words(trade) { kept.push_unique(word) }
  kept
}

pub fn trades_match(a: Str, b: Str) -> Bool {
  not a.is_empty() and not b.is_empty() and match_in_words(trade_words(a), trade_words(b))
}

// Places are compared by the parts between commas, since Great Ashby isn't Ashby. Within a part,
// only the letters and digits count.
fn place_parts(place: Str) -> List<Text> {
  place.split(',').map(part => words(part).join("")).filter(part => not part.is_empty())
}

pub fn places_agree(a: Str, b: Str) -> Bool {
  a.is_empty() or b.is_empty() or a == b or one_includes_the_other(place_parts(a), place_parts(b))
}
