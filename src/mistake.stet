// What can be wrong with a design, and the words for it.
import json
import ./millimeters { describe_sides }
import ./names { SampleName, max_sample_name_size }
import ./plate { Envelope }

pub type Mistake =
  | unreadable(message: Text)  // The JSON reader's own words will do.
  | unreadable_entry(place: Text, reason: Text)
  | no_entries(section: Text)
  | bad_name(section: Text, name: Text)
  | long_name(SampleName)
  | too_many_struts(shape: Text, count: i128, limit: Int)
  | does_not_fit(SampleName, Envelope)
  | point_outside_cell(point: Text)
  | no_struts
  | unknown_point(strut: Int, point: Text)
  | strut_without_length(strut: Int)

// Says where the mistake is, and what's wrong there.
pub fn Mistake.message(self) -> Text {
  match self {
    :unreadable(message) => message
    :unreadable_entry(place, reason) => at(place, reason)
    :no_entries(section) => at(section, "needs at least one entry")
    :bad_name(section, name) =>
      at("{section}.{name}", "a name needs lower-case letters, digits or hyphens, and nothing else")
    :long_name(name) => {
      limit = "a sample's name may have at most {max_sample_name_size} characters"
      "{limit}, but {name} has {name.text().size}"
    }
    :too_many_struts(shape, count, limit) => {
      counted = "it counts as {count.text().with_commas()} struts"
      at("shapes.{shape}", "is too large: {counted}, and the limit is {limit.with_commas()}")
    }
    :does_not_fit(name, envelope) => {
      needed = describe_sides([envelope.width, envelope.depth, envelope.height])
      at("plate.size_mm", "is too small for {name}, which needs {needed} with its margin")
    }
    :point_outside_cell(point) => at("cell.points.{point}", "is outside the cell")
    :no_struts => at("cell.struts", "needs at least one strut")
    :unknown_point(strut, point) =>
      at("cell.struts[{strut}]", "no point is named {json.quote(point)}")
    :strut_without_length(strut) => at("cell.struts[{strut}]", "its ends are in the same place")
  }
}

fn at(place: Str, problem: Str) -> Text { "{json.quote(place)}: {problem}" }

// For a mistake in a shape, a thickness or a point, the reader's message has * for the entry's
// name, and its `path` cuts a long one short. So that name is read from the design.
pub fn Mistake.from_reader(error: json.Error, source: [u8]) -> Mistake {
  place = place_in_entry(error, source) else return :unreadable("{error}")
  :unreadable_entry(place, "{error.reason}")
}

// The objects whose entries have names that the engineer chose.
const sections: List<Text> = ["shapes", "thickness_mm", "cell.points"]

const byte_order_mark = "\u{feff}"

// Returns a place such as "shapes.puck.height, line 16", or none if the mistake isn't in an entry.
fn place_in_entry(error: json.Error, source: [u8]) -> Text? {
  (path, line) = error.logged_path().cut_text(", line ")
  section = try sections.first_where(section => path.starts_with("{section}.*"))
  design = try read_up_to(source, try error.offset)
  var entries = design.root()
  for step in section.split('.') { entries = entries.at(step) }
  entry = try last_member(entries)

  // The reader's path has a position or a missing field, but not a field that it doesn't know.
  below: Text = match last_member(entry.value) {
    some(field) => ".{field.name}"
    none => path.trim_prefix("{section}.*")
  }

  place = "{section}.{entry.name}{below}"
  if line is some(number) { "{place}, line {number}" } else { place }
}

// Reads a design as if it ended with the value at this offset, which is the one that was rejected.
// That makes the entry with the mistake the last in its section, and any field with it the last in
// that entry.
//
// Completing a cut-off file leaves out a name that has no value, which would lose the very name
// that's wanted. So [] stands in for the value. It isn't an object, so it adds no field of its own.
fn read_up_to(source: [u8], offset: Size) -> json.Doc? {
  beginning = source[..offset].utf8_lossy()
  completed = try json.complete_partial(beginning.trim_prefix(byte_order_mark) + "[]")

  // The mistake may be that a name appears twice.
  options = json.Options { allow_duplicates: true, keep_deeper_raw: true }
  json.parse_with(completed, options) catch _ { return none }
}

fn last_member(object: json.Node) -> json.Member? {
  members = object.entries() catch _ { return none }  // It isn't an object.
  members.last()
}
