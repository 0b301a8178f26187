import ./design { answer_to, complaint }
import ./drafts { hut }

// Each kind of mistake in an entry, with the part of the path that follows the entry's name.
const shape_mistakes: List<(Text, Text)> = [
  ("3", ""),
  ("null", ""),
  (`{"diameter": 4, "height": 4}`, ".type"),
  (`{"type": "ball"}`, ".type"),
  (`{"type": "box", "type": "box"}`, ".type"),
  (`{"type": "cylinder", "diameter": 4}`, ".height"),
  (`{"type": "cylinder", "diameter": 0, "height": 4}`, ".diameter"),
  (`{"height": 4.5, "diameter": 4, "type": "cylinder"}`, ".height"),
  (`{"type": "cylinder", "diameter": 4, "hieght": 4}`, ".hieght"),
  (`{"type": "cylinder", "diameter": 4, "height": 4, "color": 1}`, ".color"),
  (`{"type": "cylinder", "diameter": 4, "height": 4, "height": 4}`, ".height"),
]

const list_mistakes: List<(Text, Text)> = [
  ("3", ""),
  ("null", ""),
  ("[]", ""),
  ("[0.0001, 1, 1]", "[0]"),
  (`[1, "one", 1]`, "[1]"),
  ("[1, 1, 1e999]", "[2]"),
]

type NameSize = Int where 1 <= it <= 240

test "any mistake in a shape, a thickness or a point gives its whole name" (size: NameSize) {
  for (section, old_entry, sound, mistakes) in [
    ("shapes", `"hut":`, `{"type": "cylinder", "diameter": 4, "height": 4}`, shape_mistakes),
    ("thickness_mm", `"taper":`, "[1]", list_mistakes),
    ("cell.points", `"foot":`, "[1, 1, 1]", list_mistakes),
  ] {
    // The entry before it has the same name, but for the last character.
    (neighbor, name) = ("1".pad_start(size, 'n'), "2".pad_start(size, 'n'))
    for (mistake, below) in mistakes {
      entries = "\"{neighbor}\": {sound}, \"{name}\": {mistake}, {old_entry}"
      expect place_named(complaint(old_entry, entries)) == "{section}.{name}{below}"
    }

    repeated = "\"{name}\": {sound}, \"{neighbor}\": {sound}, \"{name}\": {sound}, {old_entry}"
    expect place_named(complaint(old_entry, repeated)) == "{section}.{name}"
  }
}

fn place_named(message: Str) -> Text {
  place = json.unquote(message.cut_text(`": `).0 + `"`) else panic("it begins with a place")
  place.cut_text(", line ").0
}

test "a point with an odd name is named on one line, even after a byte order mark" {
  name = each("", "a\nb", `a"b`, `a\b`, "a...b", "*", "é", "a.b[0]").repeat(each(1, 70))
  source = hut.with_mistake(`"foot":`, "{json.quote(name)}: [0.5, 0, 0], \"foot\":")
  expect answer_to(each("", "\u{feff}") + source)
    == json.quote("cell.points.{name}[0], line 7") + ": must be a whole number"
}
