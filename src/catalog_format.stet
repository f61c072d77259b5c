// What catalog.json holds: the catalog, and a checksum of what it says.
import json { Json }
import ./catalog { Catalog, checksum }

// Earlier versions saved the bare catalog. It's nested here, and not just given another field, so
// that losing the checksum can't leave one of theirs.
data Protected { checksum: Text, catalog: Catalog }

Protected is Json { is_saved = true }

pub data Unreadable { reason: Text }

// Spacing isn't covered, so a copy with other line endings still reads.
fn checksum_of(contents: Catalog) -> Text { checksum(json.encode(contents)) }

pub proof fn checksum_covers_everything(one: Catalog, other: Catalog) {
  // **Nothing is left out.** Two catalogs only share a checksum if SHA-256 has a collision. Their
  // texts differ because each reads back.
  claim if one != other and checksum_of(one) == checksum_of(other) {
    json.try_decode<Catalog>(json.encode(one)) == one
      and json.encode(one) != json.encode(other)
      and checksum(json.encode(one)) == checksum(json.encode(other))
  }
}

pub fn encode(contents: Catalog) -> Text {
  json.pretty(json.encode(Protected { checksum: checksum_of(contents), catalog: contents })) + "\n"
}

pub fn decode(saved: [u8]) -> Catalog {
  // **Never unchecked.** A catalog comes with its own checksum, or is all that the file holds.
  claim if succeeds {
    json.decode_saved<Catalog>(saved) returned result
      or any json.decode_saved<Protected>(source) returned found {
        source == saved and found.catalog == result and found.checksum == checksum_of(result)
      }
  }

  {
    // If this name is damaged, the bare reader still refuses the names that it doesn't know.
    if json.parse(saved).root().get("checksum") is none { return json.decode_saved<Catalog>(saved) }

    found = json.decode_saved<Protected>(saved)
    if found.checksum != checksum_of(found.catalog) {
      fail Unreadable { reason: "it doesn't match its checksum" }
    }

    found.catalog
  } catch json.Error(e) {
    fail Unreadable { reason: "{e}" }
  }
}
