// The proofs take the matching of names and places as given, so this compares it with NOTES.md.

type Word = mary | ann | cole | hale
type Style = plain | capitals | commas | hyphens | spaced
type Words = List<Word> where it.size <= 3

fn Style.write(self, words: [Word], separator: Str) -> Text {
  text = words.map(word => Text(word.name)).join(separator)
  match self {
    :plain => text
    :capitals => text.upper_ascii()
    :commas => text.replace(" ", ", ")
    :hyphens => text.replace(" ", "-")
    :spaced => " {text.replace(" ", "  ")}."
  }
}

fn either_has_all<T: Key + Copy>(a: [T], b: [T]) -> Bool {
  Set.of(a).has_all(Set.of(b)) or Set.of(b).has_all(Set.of(a))
}

// A name of one word is a forename.
fn telling(name: [Word]) -> [Word] {
  if name is [_, .., :hale] { name[..name.size - 1] } else { name }
}

test "spouses agree when one has all the words of the other, however they're written" (
  a: Words,
  b: Words,
  styles: (Style, Style),
) {
  expect spouses_agree(
    styles.0.write(a, " "),
    styles.1.write(b, " "),
    each("John Hale", "J. T. HALE"),
  ) == either_has_all(telling(a), telling(b))
}

type Parts = List<Words> where it.size <= 2

fn place(parts: Parts, style: Style) -> Text { parts.map(part => style.write(part, " ")).join(",") }

test "places agree when one has all the parts of the other" (a: Parts, b: Parts, style: Style) {
  // A comma would start a new part.
  if style is :commas { return }
  expect places_agree(place(a, style), place(b, :plain))
    == either_has_all(a.filter(part => not part.is_empty()), b.filter(part => not part.is_empty()))
}

test "a letter or an accent makes another name, but an apostrophe doesn't" {
  (a, b) = each(("Ann", "Anne"), ("Zoe", "Zoë"), ("Mary", "Maryann"), ("Ashby 1", "Ashby 2"))
  expect not spouses_agree(a, b, "John Hale") and not places_agree(a, b)
  expect spouses_agree("O'Neil", each("ONeil", "O’Neil"), "") and places_agree("Émile", "ÉMILE")
}

test "a wife is the same wife as a register or an index writes her" {
  expect spouses_agree(each("Mrs Hale", "? Hale"), each("Mary Hale", "Ann Pratt"), "John Hale")
  expect spouses_agree("Hale, Mary", each("Mary Cole", "Mary Ann Hale"), "John Hale")
  expect spouses_agree(each("Mrs. Mary Hale", "Mrs Cole"), "Mary Cole", "John Hale")
}

test "a title or a turned name doesn't hide another wife" {
  expect not spouses_agree("Hale, Mary", "Ann Hale", "John Hale")
  expect not spouses_agree("Mrs. Mary Hale", "Ann", "John Hale")
  expect not spouses_agree("Mrs Cole", "Mary Pratt", "John Hale")
}

test "the shared surname alone is a forename, but not after a title" {
  expect not spouses_agree("Thomas", "William Thomas", "Mary Thomas")
  expect spouses_agree("Thomas, Thomas", "Thomas Cole", "Mary Thomas")
  expect not spouses_agree("Thomas, Thomas", "William Cole", "Mary Thomas")
  expect spouses_agree("Mr Thomas", "William Cole", "Mary Thomas")
}
