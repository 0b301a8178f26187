// Says which shape, thickness or point the JSON reader found a mistake in. The reader's message has
// * for that name, and its `path` cuts a long one short, so the name is read from the design.
import json

// The objects whose entries have names that the engineer chose.
const sections: List<Text> = ["shapes", "thickness_mm", "cell.points"]

const byte_order_mark = "\u{feff}"

// Returns a place such as "shapes.puck.height, line 16", or none if the mistake isn't in an entry.
pub fn place_in_entry(error: json.Error, source: [u8]) -> Text? {
  (path, line) = error.logged_path().cut_text(", line ")
  section = try sections.first_where(section => path.starts_with("{section}.*"))
  design = try read_up_to(source, try error.offset)
  var entries = design.root()
  for step in section.split('.') { entries = entries.at(step) }
  entry = try last_member(entries)

  // The reader's path has a position or a missing field, but not a field that it doesn't know.
  below: Text = match last_member(entry.value) {
    some(field) => ".{field.name}"
    none => path.trim_prefix("{section}.*")
  }

  place = "{section}.{entry.name}{below}"
  if line is some(number) { "{place}, line {number}" } else { place }
}

// Reads a design as if it ended with the value at this offset, and that were an empty list.
fn read_up_to(source: [u8], offset: Size) -> json.Doc? {
  beginning = source[..offset].utf8_lossy()
  completed = try json.complete_partial(beginning.trim_prefix(byte_order_mark) + "[]")
  options = json.Options { allow_duplicates: true, keep_deeper_raw: true }
  json.parse_with(completed, options) catch _ { return none }
}

fn last_member(object: json.Node) -> json.Member? {
  members = object.entries() catch _ { return none }  // It isn't an object.
  members.last()
}
