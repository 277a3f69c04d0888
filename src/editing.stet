// Turns an operator's words into edits of her draft. The words lead from the top of the tree.
import ./draft { Draft }
import ./refusal { refusal }
import ./schema { Schema }
import ./tree { Entry, Place, Tree }

// Sets a value, or adds an item.
pub fn set(edit draft: Draft, schema: Schema, words: [Text]) {
  target = schema.follow(words)
  name = target.place.join(" ")
  entry: Entry = match target.found {
    :section(_) => fail refusal("`{name}` is a section, so name a setting in it")
    :list(_) => fail refusal("`{name}` needs an item's name")
    :item(_) => :item
    :setting(setting) => match target.rest {
      [] => fail refusal("`{name}` needs a value: {setting.value_type.description()}")
      [word] => setting.value_type.parse(word)
      else => fail refusal("`{name}` takes one value, so quote one that has spaces")
    }
  }

  draft.write(target.items, target.place, entry)
}

pub fn delete(edit draft: Draft, schema: Schema, live: Tree, words: Place) {
  // What an earlier schema left behind can only be named in full.
  top = if draft.has_under(live, words) { words } else { schema.place_of(words) }
  draft.delete(live, top)
}
