// Finds the shared surname in a person's name, and leaves the words that tell people apart.
import unicode
import ./spelling { is_separator }

// The shared name's last word, such as "lloyd-jones", and the words between its hyphens.
pub type Surname { whole: Text, words: List<Text> }

pub fn Surname.new(shared_name: Str) -> Surname {
  name = spelling.simplified(shared_name)
  (_, last) = unicode.split_suffix_where(
    unicode.trim_where(name, is_separator),
    char => not is_separator(char) or unicode.category(char) is :dash_punctuation,
  )

  words = spelling.split_words(last)
  Surname { whole: words.join("-"), words }
}

// A census gives the shared surname to a wife whose marriage record has her own. The same word may
// also be a forename, as Thomas is, so it counts unless something comes before it.
pub fn telling_words(name: Str, surname: Surname) -> List<Text> {
  var kept = match turned_round(name, surname) {
    some(turned) => words_and_question_marks(turned, surname)
    none => words_and_question_marks(name, surname)
  }

  if kept.find_last_where(word => not is_stand_in(word)) is some(last)
      and last > 0
      and kept[last] == surname.whole {
    kept.truncate(last)
  }

  kept.retain(word => not is_stand_in(word))
  kept
}

// These take the place of a forename, but say nothing of who is meant.
fn is_stand_in(word: Str) -> Bool { word is "mr" | "mrs" | "?" }

// An index writes "Hale, Mary" for "Mary Hale". Returns none for a name that isn't written so.
fn turned_round(name: Str, surname: Surname) -> Text? {
  (heading, some(rest)) = name.cut(',') else return none
  [only] = name_words(heading, surname).filter(word => not is_stand_in(word)) else return none
  if only == surname.whole { "{rest}, {heading}" } else { none }
}

// Other punctuation is dropped, but the question mark in "? Hale" shows that Hale is no forename.
fn words_and_question_marks(name: Str, surname: Surname) -> List<Text> {
  (start, rest) = name.cut('?')
  var found = name_words(start, surname)
  for stretch in (rest else return found).split('?') {
    found.push("?")
    found.append(name_words(stretch, surname))
  }

  found
}

// The words of a name, in which the surname is one, whether it has its hyphens or spaces.
fn name_words(name: Str, surname: Surname) -> List<Text> {
  if surname.words.size < 2 { return spelling.words(name) }

  // A surname never runs across a comma, so "Lloyd, Jones" isn't Lloyd-Jones.
  name.split(',').list().flat_map(stretch => with_surname_joined(spelling.words(stretch), surname))
}

fn with_surname_joined(take words: List<Text>, surname: Surname) -> List<Text> {
  for start in reverse 0..words.size {
    if words[start..].strip_prefix(surname.words) is not none {
      words.remove_range(start + 1, start + surname.words.size)
      words[start] = surname.whole
    }
  }

  words
}
