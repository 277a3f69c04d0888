// What several modules' tests share.
import json
import ./schema { Schema }
import ./schema_file { Declaration }
import ./tree { Place }

pub const schema_text: [u8] = embed "../schema.json"

pub fn schema_of(text: [u8]) -> Schema {
  schema_file.build(json.decode_strict<List<Declaration>>(text))
}

pub fn example_schema() -> Schema {
  schema_of(schema_text) catch e { panic("the example schema is wrong") }
}

pub fn place_of(text: Str) -> Place { text.words().map(word => "{word}") }
