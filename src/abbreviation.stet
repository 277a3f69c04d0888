// Decides what an abbreviated word stands for. Commands, the names in the schema and a setting's
// choices all go through here.
import ./refusal { refusal }

// Returns the position of the one name that `word` stands for.
pub fn find(word: Str, names: [Text]) -> Size? {
  // A word is taken for a name only if it's that name, or begins that one and no other.
  claim if result is some(at) {
    at < names.size and (names[at] == word or is_only_match(word, names, at))
  }

  // A name in full always works, even if a longer name begins with it.
  claim every at in 0..names.size {
    if names[at] == word { result is some(found) and names[found] == word }
  }

  // So does any abbreviation that matches just one name.
  claim every at in 0..names.size {
    if is_only_match(word, names, at) { result == some(at) }
  }

  if names.find_where(name => name == word) is some(at) { return at }
  if word.is_empty() { return none }
  first = try names.find_where(name => name.starts_with(word))
  if names.find_last_where(name => name.starts_with(word)) == first { first } else { none }
}

spec fn is_only_match(word: Str, names: [Text], at: Int) -> Bool {
  word.size > 0 and every other in 0..names.size { names[other].starts_with(word) == (other == at) }
}

// Like `find`, but explains a word that isn't accepted. `noun` says what the names are.
pub fn expand(word: Str, names: [Text], noun: Str) -> Size {
  claim succeeds == (find(word, names) is not none)
  claim if succeeds { find(word, names) == some(result) }

  if find(word, names) is some(at) { return at }
  matches = names.filter(name => name.starts_with(word))
  if matches.size > 1 { fail refusal("`{word}` is ambiguous: {matches.join(", ")}") }
  fail refusal("there's no {noun} `{word}` here")
}
