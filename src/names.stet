// Whether two records may mean the same person or place. One may say less than the other, or
// nothing at all, but a different spelling is a different name.
import unicode
import ./visible

// Unicode has no class for these, and counts some as letters.
fn is_apostrophe(char: Char) -> Bool {
  match char {
    '\'' | '‘' | '’' | '‛' | '\u{ff07}' | '\u{275b}' | '\u{275c}' => true  // quotation marks
    '`' | '´' | '\u{ff40}' | '\u{2032}' | '\u{2035}' => true               // accents and primes
    // letters
    '\u{2b9}' | '\u{2bb}'..='\u{2bf}' | '\u{2c8}' | '\u{2ca}' | '\u{2cb}' | '\u{a78c}' => true
    // other scripts
    '\u{55a}' | '\u{5f3}' | '\u{7f4}' | '\u{7f5}' | '\u{1fbd}' | '\u{1fbf}' => true
    else => false
  }
}

fn is_square_bracket(char: Char) -> Bool { char is '[' | ']' | '\u{ff3b}' | '\u{ff3d}' }

// Leaves out case, punctuation and what doesn't show, so that "St. Mary's" is "st marys" and
// "Eliz[abeth]" is one word.
fn words(name: Str) -> List<Text> {
  var key = ""
  for char in unicode.name_key(visible.text(name)).chars {
    if not is_apostrophe(char) and not is_square_bracket(char) { key.push_char(char) }
  }

  unicode
    .split_where(key, char => char.is_space() or unicode.is_punctuation_or_symbol(char))
    .filter(word => not word.is_empty())
    .map(word => Text(word))
}

// What comes twice has to be there twice, since Morgan Morgan isn't David Morgan.
fn includes(whole: [Text], parts: [Text]) -> Bool {
  parts.all(part => parts.count(each => each == part) <= whole.count(each => each == part))
}

fn one_includes_the_other(a: [Text], b: [Text]) -> Bool { includes(a, b) or includes(b, a) }

fn is_title(word: Str) -> Bool { word is "mr" | "mrs" }

// An index writes "Hale, Mary" for "Mary Hale".
fn with_surname_last(name: Str, surname: Str) -> Text {
  (heading, some(rest)) = name.cut(',') else return name
  is_turned = words(heading).filter(word => not is_title(word)) is [only] and only == surname
  if is_turned { "{rest} {heading}" } else { name }
}

// A census gives the shared surname to a wife whose marriage record has her own. The same word may
// also be a forename, as Thomas is, so it counts unless something comes before it.
fn telling_words(name: Str, surname: Str) -> List<Text> {
  var kept = if name.has(',') or name.has('?') {
    // A question mark stands in for a forename just as a title does.
    words(with_surname_last(name, surname).replace("?", " mr "))
  } else {
    words(name)
  }

  if kept.find_last_where(word => not is_title(word)) is some(last)
      and last > 0
      and kept[last] == surname {
    kept.truncate(last)
  }

  kept.retain(word => not is_title(word))
  kept
}

pub fn people_agree(a: Str, b: Str, shared_name: Str) -> Bool {
  if a.is_empty() or b.is_empty() or a == b { return true }
  surname = words(shared_name).last() else ""
  one_includes_the_other(telling_words(a, surname), telling_words(b, surname))
}

// A name or a trade with no words agrees with any, so its agreeing shows nothing.
fn match_in_words(a: [Text], b: [Text]) -> Bool {
  not a.is_empty() and not b.is_empty() and one_includes_the_other(a, b)
}

// Whether two names agree, though neither would agree with just anyone.
pub fn people_match(a: Str, b: Str, shared_name: Str) -> Bool {
  if a.is_empty() or b.is_empty() { return false }
  surname = words(shared_name).last() else ""
  match_in_words(telling_words(a, surname), telling_words(b, surname))
}

pub fn share_a_child(a: Str, b: Str, shared_name: Str) -> Bool {
  if a.is_empty() or b.is_empty() { return false }
  surname = words(shared_name).last() else ""
  others = b.split(',').map(child => telling_words(child, surname))
  a.split(',').any(child => {
    told = telling_words(child, surname)
    others.any(other => match_in_words(told, other))
  })
}

// A word that comes twice in a trade says no more than it did once.
fn trade_words(trade: Str) -> List<Text> {
  var kept = List<Text>()
  for word in take words(trade) { kept.push_unique(word) }
  kept
}

pub fn trades_match(a: Str, b: Str) -> Bool {
  not a.is_empty() and not b.is_empty() and match_in_words(trade_words(a), trade_words(b))
}

// Places are compared by the parts between commas, since Great Ashby isn't Ashby. Within a part,
// only the letters and digits count.
fn place_parts(place: Str) -> List<Text> {
  place.split(',').map(part => words(part).join("")).filter(part => not part.is_empty())
}

pub fn places_agree(a: Str, b: Str) -> Bool {
  a.is_empty() or b.is_empty() or a == b or one_includes_the_other(place_parts(a), place_parts(b))
}

test "a spouse may be named in part, or by the shared surname" {
  expect people_agree(
    "Mary Ann Cole",
    each("", "mary", "Mary Hale", "COLE, Mary", "Mary-Ann"),
    "John Hale",
  )
  expect people_agree("Zoë", "ZOE\u{308}", "")
  expect not people_agree("Mary Cole", each("Ann", "Mary Pratt", "Maria", "Ann Hale"), "John Hale")
}

test "a forename counts even if it's the shared surname" {
  expect not people_agree(
    each("Thomas", "Thomas Cole", "Thomas Thomas"),
    "William Cole",
    "Mary Thomas",
  )
}

test "a place may be named with or without its county" {
  expect places_agree("Ashby St. Mary's, Norfolk", each("", "ashby st marys", "Norfolk,"))
  expect not places_agree("Ashby, Norfolk", each("Great Ashby", "Ashby, Suffolk", "Thurton"))
}

test "agreement goes both ways" (a: Text, b: Text, name: Text) {
  expect people_agree(a, b, name) == people_agree(b, a, name)
  expect places_agree(a, b) == places_agree(b, a)
}
