// Whether two records may mean the same spouse or place. One may say less than the other, or
// nothing at all, but a different spelling is a different name.
import unicode

// Leaves out case and punctuation, so that "St. Mary's" is "st marys".
fn words(name: Str) -> List<Text> {
  key = unicode.name_key(name).replace("'", "").replace("’", "")
  unicode
    .split_where(key, char => char.is_space() or unicode.is_punctuation_or_symbol(char))
    .filter(word => not word.is_empty())
    .map(word => Text(word))
}

fn one_includes_the_other(a: [Text], b: [Text]) -> Bool {
  a.all(part => b.has(part)) or b.all(part => a.has(part))
}

// A census gives the shared surname to a wife whose marriage record has her own. The same word may
// also be a forename, as Thomas is, and then it counts.
fn without_surname(spouse: Str, surname: Str) -> List<Text> {
  var kept = words(spouse)
  if kept.size > 1 and kept.last() == surname { _ = kept.pop() }
  kept
}

pub fn spouses_agree(a: Str, b: Str, shared_name: Str) -> Bool {
  if a.is_empty() or b.is_empty() or a == b { return true }
  surname = words(shared_name).last() else ""
  one_includes_the_other(without_surname(a, surname), without_surname(b, surname))
}

// Places are compared by the parts between commas, since Great Ashby isn't Ashby.
fn place_parts(place: Str) -> List<Text> {
  place.split(',').map(part => words(part).join(" ")).filter(part => not part.is_empty())
}

pub fn places_agree(a: Str, b: Str) -> Bool {
  a.is_empty() or b.is_empty() or a == b or one_includes_the_other(place_parts(a), place_parts(b))
}

test "a spouse may be named in part, or by the shared surname" {
  expect spouses_agree(
    "Mary Ann Cole",
    each("", "mary", "Mary Hale", "COLE, Mary", "Mary-Ann"),
    "John Hale",
  )
  expect spouses_agree("Zoë", "ZOE\u{308}", "")
  expect not spouses_agree("Mary Cole", each("Ann", "Mary Pratt", "Maria", "Ann Hale"), "John Hale")
}

test "a forename counts even if it's the shared surname" {
  expect not spouses_agree(
    each("Thomas", "Thomas Cole", "Thomas Thomas"),
    "William Cole",
    "Mary Thomas",
  )
}

test "a place may be named with or without its county" {
  expect places_agree("Ashby St. Mary's, Norfolk", each("", "ashby st marys", "Norfolk,"))
  expect not places_agree("Ashby, Norfolk", each("Great Ashby", "Ashby, Suffolk", "Thurton"))
}

test "agreement goes both ways" (a: Text, b: Text, name: Text) {
  expect spouses_agree(a, b, name) == spouses_agree(b, a, name)
  expect places_agree(a, b) == places_agree(b, a)
}
