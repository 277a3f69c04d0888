// What several modules' tests share.
import json
import ./draft { Draft }
import ./editing
import ./schema { Schema }
import ./schema_file { Declaration }
import ./tree { Place, Tree }

pub const schema_text: [u8] = embed "../schema.json"

pub fn schema_of(text: [u8]) -> Schema {
  schema_file.build(json.decode_strict<List<Declaration>>(text))
}

pub fn example_schema() -> Schema {
  schema_of(schema_text) catch e { panic("the example schema is wrong") }
}

pub fn place_of(text: Str) -> Place { text.words().map(word => "{word}") }

// Each line is what would follow `set`.
pub fn draft_with(lines: [Str]) -> Draft {
  schema = example_schema()
  var draft = Draft()
  for line in lines {
    editing.set(edit draft, schema, place_of(line)) catch _ { panic("a wrong example") }
  }

  draft
}

pub fn tree_with(lines: [Str]) -> Tree { draft_with(lines).applied_to(Map()) }
