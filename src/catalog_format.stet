// What catalog.json holds: the catalog, and a checksum of what it says.
import json { Json }
import ./catalog { Catalog, checksum }

// Earlier versions saved the bare catalog. It's nested here, and not just given another field, so
// that losing the checksum can't leave one of theirs.
data Protected { checksum: Text, catalog: Catalog }

Protected is Json { is_saved = true }

pub data Unreadable { reason: Text }

// Spacing isn't covered, so a copy with other line endings still reads.
fn checksum_of(contents: Catalog) -> Text { checksum(json.encode(contents)) }

pub fn encode(contents: Catalog) -> Text {
  json.pretty(json.encode(Protected { checksum: checksum_of(contents), catalog: contents })) + "\n"
}

pub fn decode(saved: [u8]) -> Catalog {
  {
    // If this name is damaged, the bare reader still refuses the names that it doesn't know.
    if not saved.contains(`"checksum"`) { return json.decode_saved<Catalog>(saved) }

    found = json.decode_saved<Protected>(saved)
    if found.checksum != checksum_of(found.catalog) {
      fail Unreadable { reason: "it doesn't match its checksum" }
    }

    found.catalog
  } catch json.Error(e) {
    fail Unreadable { reason: "{e}" }
  }
}
