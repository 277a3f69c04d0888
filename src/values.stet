// The types that a setting can have, and how a typed word becomes a value.
import addr
import ./abbreviation
import ./refusal { refusal }
import ./tree { Entry, Place }

const max_name_size = 64
const max_text_size = 1_000

const name_characters =
  ascii_set("abcdefghijklmnopqrstuvwxyzABCDEFGHIJKLMNOPQRSTUVWXYZ0123456789-_./:@")

// A name never needs quotes, and can't be mistaken for a prompt or a request for help.
pub fn is_name(word: Str) -> Bool {
  1 <= word.size <= max_name_size and word.bytes.all(byte => name_characters.has(byte))
}

pub fn check_name(word: Str) {
  if not is_name(word) {
    fail refusal(
      "`{word}` isn't a name, which is 1 to {max_name_size} letters, digits or - _ . / : @"
    )
  }
}

pub type ValueType =
  | text
  | integer(min: Int, max: Int)
  | choice(List<Text>)
  | address
  | network
  | reference(list: Place)

// Each value has one spelling, so that two trees differ only where their meanings do. A reference's
// item needn't exist yet, since a draft can be written in any order.
pub fn ValueType.parse(self, word: Str) -> Entry {
  match self {
    :text if word.size <= max_text_size => :value(word)
    :integer(min, max) if word.to_int() is some(number) and min <= number <= max =>
      :value("{number}")
    :choice(choices) => :value(choices[abbreviation.expand(word, choices, "choice")])
    :address if addr.parse(word) is some(address) => :value("{address}")
    :network if addr.parse_net(word) is some(network) => :value("{network}")
    :reference(list) => {
      check_name(word)
      :reference(list + ["{word}"])
    }
    :text | :integer(_, _) | :address | :network =>
      fail refusal("the value has to be {@description()}")
  }
}

// Whether `parse` could have made this entry.
pub fn ValueType.allows(self, entry: Entry) -> Bool {
  claim if result and self is :reference(list) {
    entry is :reference(item) and item.size == list.size + 1 and item.starts_with(list)
  }

  (@parse(entry.word() else return false) catch _ { return false }) == entry
}

pub fn ValueType.description(self) -> Text {
  match self {
    :text => "text of up to {max_text_size} bytes"
    :integer(min, max) => "a whole number from {min} to {max}"
    :choice(choices) => "one of {choices.join(", ")}"
    :address => "an IP address"
    :network => "a network such as 10.1.0.0/16, with no host bits set"
    :reference(list) => "the name of an item in `{list.join(" ")}`"
  }
}
