// Whether two records may mean the same person, place or trade. One may say less than the other, or
// nothing at all, but a different spelling is a different name.
//
// Two lines *agree* if one has all the words of the other. They *match* if each also has some,
// since a line with no words agrees with any, and so shows nothing.
import ./spelling
import ./surnames { Surname, telling_words }

type Likeness = different | one_is_blank | matching

fn compare(a: [Text], b: [Text]) -> Likeness {
  if a.is_empty() or b.is_empty() { return :one_is_blank }
  if includes(a, b) or includes(b, a) { :matching } else { :different }
}

// What comes twice has to be there twice, since Morgan Morgan isn't David Morgan.
fn includes(longer: [Text], shorter: [Text]) -> Bool {
  shorter.all(item => shorter.count(each => each == item) <= longer.count(each => each == item))
}

// This only saves time, since most lines are empty. It needn't be `is_blank`, because any other
// line with nothing to see has no words, and gets the same answer from `compare`.
fn is_either_empty(a: Str, b: Str) -> Bool { a.is_empty() or b.is_empty() }

fn compare_people(a: Str, b: Str, shared_name: Str) -> Likeness {
  if is_either_empty(a, b) { return :one_is_blank }
  surname = Surname(shared_name)
  compare(telling_words(a, surname), telling_words(b, surname))
}

pub fn people_agree(a: Str, b: Str, shared_name: Str) -> Bool {
  a == b or compare_people(a, b, shared_name) is not :different
}

pub fn people_match(a: Str, b: Str, shared_name: Str) -> Bool {
  compare_people(a, b, shared_name) is :matching
}

pub fn share_a_child(a: Str, b: Str, shared_name: Str) -> Bool {
  if is_either_empty(a, b) { return false }
  surname = Surname(shared_name)
  others = b.split(',').map(child => telling_words(child, surname))
  a.split(',').any(child => {
    told = telling_words(child, surname)
    others.any(other => compare(told, other) is :matching)
  })
}

// A word that comes twice in a trade says no more than it did once.
fn trade_words(trade: Str) -> List<Text> {
  var kept = List<Text>()
  for word in take spelling.words(trade) { kept.push_unique(word) }
  kept
}

pub fn trades_match(a: Str, b: Str) -> Bool {
  not is_either_empty(a, b) and compare(trade_words(a), trade_words(b)) is :matching
}

// Places are compared by the parts between commas, since Great Ashby isn't Ashby. Within a part,
// only the letters and digits count.
fn place_parts(place: Str) -> List<Text> {
  place.split(',').map(part => spelling.words(part).join("")).filter(part => not part.is_empty())
}

pub fn places_agree(a: Str, b: Str) -> Bool {
  is_either_empty(a, b) or a == b or compare(place_parts(a), place_parts(b)) is not :different
}
