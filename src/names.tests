// The proofs take the matching of names and places as given, so this compares it with README.md and
// NOTES.md.
import ./helpers { Litter, all_in, unseen }

type Word = mary | ann | cole | hale
type Style = ordinary | capitals | commas | hyphens | spaced
type Words = List<Word> where it.size <= 3

fn Style.write(self, words: [Word], separator: Str) -> Text {
  text = words.map(word => Text(word.name)).join(separator)
  match self {
    :ordinary => text
    :capitals => text.upper_ascii()
    :commas => text.replace(" ", ", ")
    :hyphens => text.replace(" ", "-")
    :spaced => " {text.replace(" ", "  ")}."
  }
}

// Whether each item of the shorter can be crossed off the longer.
fn either_has_all<T: Equal + Copy>(a: [T], b: [T]) -> Bool {
  if a.size > b.size { return either_has_all(b, a) }
  var left = copy b
  for item in a { left.remove(left.find(item) else return false) }
  true
}

// A name of one word is a forename.
fn telling(name: [Word], style: Style) -> [Word] {
  if style is :commas and name is [:hale, _, ..] { return name[1..] }
  if name is [_, .., :hale] { name[..name.size - 1] } else { name }
}

test "spouses agree when one has all the words of the other, however they're written" (
  a: Words,
  b: Words,
  styles: (Style, Style),
) {
  expect people_agree(
    styles.0.write(a, " "),
    styles.1.write(b, " "),
    each("John Hale", "J. T. HALE"),
  ) == either_has_all(telling(a, styles.0), telling(b, styles.1))
}

table Piece     | typed: Str | word: Word? {
  forename      | "Mary"     | :mary
  own_surname   | "Cole,"    | :cole
  surname       | "Hale"     | :hale
  index_heading | "HALE,"    | :hale
  mr            | "mr"       | none
  mrs           | "Mrs."     | none
  unknown       | "?"        | none
}

// The words that count, by the rules in README.md and NOTES.md.
fn meant(pieces: [Piece]) -> List<Word> {
  first = pieces.find_where(piece => piece.word is not none) else return []
  turned = if pieces[first] is :index_heading {
    pieces[first + 1..] + pieces[..first + 1]
  } else {
    copy pieces
  }

  var kept = turned.filter_map(piece => piece.word)
  last = turned.find_last_where(piece => piece.word is not none) else panic("it has a word")
  follows_title = last > 0 and turned[last - 1] is :mr | :mrs | :unknown
  if kept.last() == :hale and (kept.size > 1 or follows_title) { _ = kept.pop() }
  kept
}

test "titles, question marks and commas count as the rules say, in any order" {
  pieces = [each(Piece.all), each(Piece.all), each(Piece.all), each(Piece.all)]
  others: List<List<Word>> = [[:mary], [:ann], [:hale], [:mary, :cole, :ann], [:mary, :hale, :ann]]
  for size in 1..=4 {
    name = pieces[..size].map(piece => Text(piece.typed)).join(" ")
    for other in others {
      expect people_agree(name, Style.ordinary.write(other, " "), "John Hale")
        == either_has_all(meant(pieces[..size]), other)
      is_match =
        not meant(pieces[..size]).is_empty() and either_has_all(meant(pieces[..size]), other)
      expect people_match(name, Style.ordinary.write(other, " "), "John Hale") == is_match
      expect people_match(Style.ordinary.write(other, " "), name, "John Hale") == is_match
    }
  }
}

type Parts = List<Words> where it.size <= 2

fn place(parts: Parts, style: Style) -> Text { parts.map(part => style.write(part, " ")).join(",") }

test "places agree when one has all the parts of the other" (a: Parts, b: Parts, style: Style) {
  // A comma would start a new part.
  if style is :commas { return }
  expect places_agree(place(a, style), place(b, :ordinary))
    == either_has_all(a.filter(part => not part.is_empty()), b.filter(part => not part.is_empty()))
}

test "two names or places that say as much as each other agree only if they say the same" (
  pairs: List<(Word, Word)>,
) {
  a = pairs.first_items(3).map(pair => Text(pair.0.name))
  b = pairs.first_items(3).map(pair => Text(pair.1.name))
  is_same = a.sorted() == b.sorted()
  expect places_agree(a.join(", "), b.join(", ")) == is_same

  (one, other) = ("Jo {a.join(" ")}", "Jo {b.join(" ")}")
  expect people_agree(one, other, "John Roe") == is_same
  expect people_match(one, other, "John Roe") == is_same
  expect share_a_child(one, other, "John Roe") == is_same
}

const apostrophes_and_brackets = "[]\u{ff3b}\u{ff3d}'‘’‛\u{ff07}\u{275b}\u{275c}\u{55a}\u{5f3}"
  + "`´\u{ff40}\u{1fef}\u{1ffd}\u{1fbd}\u{1fbf}\u{2032}\u{2035}"
  // Unicode counts these as letters.
  + "\u{2b9}\u{374}\u{2bb}\u{2bc}\u{2bd}\u{2be}\u{2bf}\u{2c8}\u{2ca}\u{2cb}\u{7f4}\u{7f5}\u{a78b}\u{a78c}"

test "no space or punctuation but a comma changes a place, wherever it comes" {
  for mark in all_in("P") + all_in("White_Space") + apostrophes_and_brackets.char_list() {
    if mark == ',' { continue }
    expect places_agree("{mark}St{mark}Ive{mark}s,{mark}, N{mark}Y{mark}", "St Ives, NY")
    expect not places_agree("Great{mark}Ashby", "Ashby")
  }
}

test "apostrophes and square brackets are left out of a name or a trade, and other marks part words" {
  for mark in all_in("P") + apostrophes_and_brackets.char_list() {
    is_left_out = apostrophes_and_brackets.chars.has(mark)
    marked = "Mary O{mark}Neil"
    expect people_agree(marked, "Mary ONeil", "John Hale") == is_left_out
    expect people_agree(marked, "Neil", "John Hale") != is_left_out
    expect trades_match(marked, "ONeil") == is_left_out
    expect trades_match(marked, "Neil") != is_left_out
    expect people_agree("Mary ONeil", "Mary Cole", "John O{mark}Neil") == is_left_out
  }
}

test "no character that doesn't show parts a word, a letter from its accent, or is a word itself" {
  for mark in unseen {
    expect people_match("{mark}Zoe{mark}\u{308} {mark} Ha{mark}le", "Zoë Cole", "John Hale {mark}")
  }
}

const samples: List<Text> = [
  "",
  "?",
  "Mrs Hale",
  "Hale",
  "Hale, Mary",
  "Mary Hale",
  "Mary Cole",
  "Ann, Mary",
  "Zoë",
  "Zoe\u{308}",
  "O'Neil",
  "ONeil",
]

fn answers(a: Str, b: Str, shared_name: Str) -> List<Bool> {
  [
    people_agree(a, b, shared_name),
    people_match(a, b, shared_name),
    share_a_child(a, b, shared_name),
    places_agree(a, b),
    trades_match(a, b),
  ]
}

test "a character that doesn't show never changes an answer" (
  picks: (u8, u8),
  litter: (Litter, Litter, Litter),
) {
  (a, b) = (samples[picks.0 % samples.size], samples[picks.1 % samples.size])
  expect answers(litter.0.add_to(a), litter.1.add_to(b), litter.2.add_to("John Hale"))
    == answers(a, b, "John Hale")
}

table Barrel | typed: Str {
  forename   | "Mary"
  own_name   | "Cole"
  first_half | "Lloyd"
  last_half  | "Jones"
  both       | "Lloyd-Jones"
  title      | "Mrs"
  unknown    | "?"
  comma      | ","
}

type Barrels = List<Barrel> where it.size <= 4

fn barrelled(name: [Barrel]) -> Text { name.map(piece => Text(piece.typed)).join(" ") }

fn with_hale(name: Str) -> Text {
  name.replace("Lloyd-Jones", "Hale").replace("Lloyd Jones", "Hale")
}

fn is_like_hale(a: Str, b: Str, shared_name: Str) -> Bool {
  answers(a, b, shared_name)[..3] == answers(with_hale(a), with_hale(b), "John Hale")[..3]
}

test "a hyphenated shared surname gives the answers that a plain one would" (
  a: Barrels,
  b: Barrels,
) {
  shared_name = each("John Lloyd-Jones", "J.LLOYD-JONES.", "John-Paul Lloyd\u{2011}Jones -")
  expect is_like_hale(barrelled(a), barrelled(b), shared_name)
}

test "so it does wherever it comes in a name, and beside either half of itself" {
  name = barrelled([each(Barrel.all), each(Barrel.all), each(Barrel.all)])
  for other in ["Ann", "Mary Cole", "Mary Jones", "Lloyd", "Jones", "Lloyd-Jones"] {
    expect is_like_hale(name, other, "John Lloyd-Jones")
  }
}

test "a shared surname may have three parts, or the same part twice" {
  expect people_agree("Mary Cave Browne-Cave", "Mary Cole", "John Cave-Browne-Cave")
  expect not people_agree("Mary Browne-Cave", "Mary Cole", "John Cave-Browne-Cave")
  expect people_agree("Jones Jones-Jones", "Jones Cole", "John Jones-Jones")
}

test "a letter or an accent makes another name, but an apostrophe doesn't" {
  (a, b) = each(("Ann", "Anne"), ("Zoe", "Zoë"), ("Mary", "Maryann"), ("Ashby 1", "Ashby 2"))
  expect not people_agree(a, b, "John Hale") and not places_agree(a, b)
  expect people_agree("O'Neil", each("ONeil", "O’Neil"), "") and places_agree("Émile", "ÉMILE")
}

test "a transcriber's brackets, stops and apostrophes make no other name" {
  (a, b) = each(
    ("Eliz[abeth]", "Elizabeth"),
    ("Mary O‘Neil", "Mary O'Neil"),
    ("Mary [Cole]", "Mary Cole"),
    ("Wm.Cole", "Wm Cole"),
  )
  expect people_agree(a, b, "John Hale")
  expect not people_agree("Eliz.", "Elizabeth", "John Hale")
  expect not people_agree("M.A. Cole", "MA Cole", "John Hale")
  expect places_agree("U.S.A.", "USA") and not places_agree("Great Ashby", "Ashby")
}

test "a wife is the same wife as a register or an index writes her" {
  expect people_agree(each("Mrs Hale", "? Hale"), each("Mary Hale", "Ann Pratt"), "John Hale")
  expect people_agree("Hale, Mary", each("Mary Cole", "Mary Ann Hale"), "John Hale")
  expect people_agree(each("Mrs. Mary Hale", "Mrs Cole"), "Mary Cole", "John Hale")
}

test "a question mark needs no space, and only hides the surname that follows it" {
  expect people_agree(each("?Hale", "(?) Hale", "Hale,?", "Hale, Mrs"), "Ann Pratt", "John Hale")
  expect not people_agree(each("Hale?", "Hale,", "? Cole"), "Ann Pratt", "John Hale")
}

test "a title or a turned name doesn't hide another wife" {
  expect not people_agree("Hale, Mary", "Ann Hale", "John Hale")
  expect not people_agree("Mrs. Mary Hale", "Ann", "John Hale")
  expect not people_agree("Mrs Cole", "Mary Pratt", "John Hale")
}

test "only the last word of the shared name is its surname" {
  expect not people_agree("Mary van Dam", "Mary Cole", "Jan van Dam")
}

test "the shared surname alone is a forename, but not after a title" {
  expect not people_agree("Thomas", "William Thomas", "Mary Thomas")
  expect people_agree("Thomas, Thomas", "Thomas Cole", "Mary Thomas")
  expect not people_agree("Thomas, Thomas", "William Cole", "Mary Thomas")
  expect people_agree("Mr Thomas", "William Cole", "Mary Thomas")
}

test "a name that agrees with anyone matches nobody, not even itself" {
  vague = each("", "?", "Mrs Hale", "? Hale", "-")
  other = each(vague, "Mary Hale")
  expect people_agree(vague, other, "John Hale") and not people_match(vague, other, "John Hale")
  expect not share_a_child("{vague},Ann", "Jo,{other}", "John Hale")
}

test "each child between the commas is compared as a spouse is" {
  expect share_a_child("James, Jane Hale", each("jane", "Ann,Jane Mary", ",James,"), "John Hale")
  expect not share_a_child("James Henry, Jane Ann", each("Henry Jane", "Jo Hale", ""), "John Hale")
}

test "under Children, a comma after the shared surname still parts two children" {
  expect share_a_child("Thomas, Jane", each("Thomas", "Jane"), "Mary Thomas")
  expect share_a_child("Hale, Mary", "Hale, Jane", "John Hale")
  expect not share_a_child("Mary Hale", "Jane Hale", "John Hale")
}

test "trades match when one has all the words of the other, however often, and each has some" (
  a: Words,
  b: Words,
  styles: (Style, Style),
) {
  is_included = Set.of(a).has_all(Set.of(b)) or Set.of(b).has_all(Set.of(a))
  expect trades_match(styles.0.write(a, " "), styles.1.write(b, " "))
    == (not a.is_empty() and not b.is_empty() and is_included)
}

test "a smith isn't a blacksmith" {
  expect trades_match("farmer of 60 acres", each("Farmer", "farmer."))
  expect not trades_match("smith", "blacksmith") and not trades_match("?", each("?", "smith"))
}

test "a spouse may be named in part, or by the shared surname" {
  expect people_agree(
    "Mary Ann Cole",
    each("", "mary", "Mary Hale", "COLE, Mary", "Mary-Ann"),
    "John Hale",
  )
  expect people_agree("Zoë", "ZOE\u{308}", "")
  expect not people_agree("Mary Cole", each("Ann", "Mary Pratt", "Maria", "Ann Hale"), "John Hale")
}

test "a forename counts even if it's the shared surname" {
  expect not people_agree(
    each("Thomas", "Thomas Cole", "Thomas Thomas"),
    "William Cole",
    "Mary Thomas",
  )
}

test "a place may be named with or without its county" {
  expect places_agree("Ashby St. Mary's, Norfolk", each("", "ashby st marys", "Norfolk,"))
  expect not places_agree("Ashby, Norfolk", each("Great Ashby", "Ashby, Suffolk", "Thurton"))
}

test "agreement goes both ways" (a: Text, b: Text, name: Text) {
  expect people_agree(a, b, name) == people_agree(b, a, name)
  expect places_agree(a, b) == places_agree(b, a)
}
