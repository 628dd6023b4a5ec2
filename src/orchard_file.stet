// An orchard as JSON, which has the fields of a Description.
import json
import ./orchard { Description, Orchard }

// An unknown field is refused, since a misspelled `has_sterile_pollen` would make a donor of a
// sterile variety.
pub fn decode(source: [u8]) -> Orchard { Orchard.new(json.decode_strict<Description>(source)) }

pub fn encode(orchard: Orchard) -> Text { json.pretty(json.encode(orchard.describe())) + "\n" }
