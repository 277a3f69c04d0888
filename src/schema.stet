// The schema, which says what a tree of settings may hold.
import ./abbreviation
import ./refusal { refusal }
import ./tree { Place }
import ./values { ValueType }

pub data Node { name: Text, help: Text, shape: Shape }

// A list holds any number of named items, and its nodes are what each item has.
pub type Shape = section(List<Node>) | list(List<Node>) | setting(Setting)

pub data Setting { value_type: ValueType, is_required: Bool }

pub data Schema { nodes: List<Node> }

// What's at a place. An item and a section have the same kind of contents, and a list has items.
pub type Found = section([Node]) | list([Node]) | item([Node]) | setting(read Setting)

pub data Target {
  place: Place,        // It has no abbreviations.
  items: List<Place>,  // The items that it's in, and itself if it's one.
  found: Found,
  rest: [Text],  // The words that came after a setting's name.
}

// Returns what the schema declares at a place that's named in full. It knows nothing of
// abbreviations, so that claims can hold `follow` to it.
pub spec fn Schema.declared_at(self, place: [Text]) -> Found? {
  name = place.last() else return some(:section(@nodes))
  match try @declared_at(place[..place.size - 1]) {
    :section(nodes) | :item(nodes) => {
      at = try nodes.find_where(node => node.name == name)
      match nodes[at].shape {
        :section(inner) => :section(inner)
        :list(inner) => :list(inner)
        :setting(setting) => :setting(setting)
      }
    }
    :list(nodes) => :item(nodes)
    :setting(_) => none
  }
}

// Follows words down from the top. Any of the schema's names may be abbreviated. An item's name
// can't be, since a new name has to be able to begin as an old one does.
pub fn Schema.follow(self, words: [Text]) -> Target {
  claim if succeeds and result.place == words { identical(@declared_at(words), some(result.found)) }

  var place = Place(), items = List<Place>(), found: Found = :section(@nodes)
  for at, word in words {
    invariant if place == words[..at] { identical(@declared_at(words[..at]), some(found)) }

    match found {
      :section(nodes) | :item(nodes) => {
        node = nodes[abbreviation.expand(word, nodes.map(each => each.name), "setting or section")]
        place.push(node.name)
        found = match node.shape {
          :section(inner) => :section(inner)
          :list(inner) => :list(inner)
          :setting(setting) => :setting(setting)
        }
      }
      :list(nodes) => {
        values.check_name(word)
        place.push(word)
        items.push(place)
        found = :item(nodes)
      }
      :setting(_) => break
    }
  }

  Target { place, items, found, rest: words[place.size..] }
}

// Returns the place that the words lead to, with none left over.
pub fn Schema.place_of(self, words: [Text]) -> Place {
  target = @follow(words)
  if not target.rest.is_empty() {
    fail refusal("`{target.place.join(" ")}` has nothing under it")
  }

  target.place
}

// Returns the place that the words lead to, if an operator can go into it.
pub fn Schema.section_or_item(self, words: [Text]) -> Place {
  target = @follow(words)
  match target.found {
    :section(_) | :item(_) => target.place
    :list(_) => fail refusal("`{target.place.join(" ")}` needs an item's name")
    :setting(_) => fail refusal("`{target.place.join(" ")}` is a setting, so use `set`")
  }
}

// Returns the section or item that holds another one.
pub fn Schema.parent_of(self, place: Place) -> Place {
  require not place.is_empty()

  own_words = if @follow(place).found is :item(_) { 2 } else { 1 }
  place[..place.size - own_words]
}
