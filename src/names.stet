// The names that a game master gives to a campaign, its months and its regions.
import unicode

pub type Name = Text
  where not it.is_empty(), "can't be empty",
    unicode.trim(it) == it, "can't begin or end with a space",
    not it.chars.any(c => c.is_unsafe_to_print()), "can't hold a control character"

// Names are typed on the command line, so their case doesn't count.
pub fn are_same(a: Str, b: Str) -> Bool { unicode.name_key(a) == unicode.name_key(b) }

pub fn are_distinct(names: [Name]) -> Bool {
  Set.of(names.map(name => unicode.name_key(name))).size == names.size
}

// Returns the position in `known` of each wanted name, without searching it again for each one.
pub fn find_each(wanted: [Name], known: [Name]) -> List<Size?> {
  var positions = Map<Text, Size>()
  for i, name in known { positions[unicode.name_key(name)] = i }
  wanted.map(name => positions.get(unicode.name_key(name)))
}

test "a name has to be fit to print on one line" {
  expect Name.of("Île d'Or") is not none
  expect Name.of(each("", " ", "Sun ", "a\nb", "a\tb", "\u{1b}[2J")) is none
}

test "names that differ only in case are the same" {
  expect are_same("ÎLE", "île")
  expect are_distinct(["Frost", "Sun"])
  expect not are_distinct(["Frost", "Sun", "FROST"])
}

test "many names are found at once, in any case" {
  expect find_each(["SUN", "Mud", "frost", "Sun"], ["Frost", "Sun"]) == [1, none, 0, 1]
}
