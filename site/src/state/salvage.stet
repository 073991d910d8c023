// Reads as much of a save as can be read.
import json
import ../making/waters { Site }
import ../rules/desk { Desk }

// A desk that can't be read is left out, so that it doesn't take the other sites' with it.
pub fn read_desks(text: Str) -> Map<Site, Desk>? {
  // `decode_saved` is what has Stet check changes to these types against saved/.
  json.decode_saved<Map<Site, Desk>>(text) catch _ {
    entries = try json.try_decode<List<json.RawJson>>(text)
    Map.of(entries.filter_map(read_entry), pair => pair)
  }
}

// A site is read strictly, or a damaged field would get its default, which is another site's.
fn read_entry(entry: json.RawJson) -> (Site, Desk)? {
  (name, saved) = try json.try_decode<(json.RawJson, Desk)>(entry.text())
  place = json.decode_strict<Site>(name.text()) catch _ { return none }
  (place, saved)
}
