import ./helpers { refusal }

const smallest = `
  {"name": "Tiny", "seed": 1, "max_degrees_per_unit": 0.1,
  "calendar": {"months": [{"name": "Sun", "days": 5}, {"name": "Ice", "days": 7}]},
  "regions": [{"name": "Ash", "x": 0, "y": 1.5, "band": "arid"}]}
  `

test "what's left out takes its default" {
  tiny = parse(smallest)
  expect tiny.regions
    == [Region { name: "Ash", x: 0, y: 1.5, elevation: 0.0, coast: 0.0, band: :arid }]
  expect tiny.fronts == Fronts { width: 1000.0, days_apart: 6.0, from: :west }
  expect tiny.calendar.first_year == 1
  expect tiny.midwinter_month() == 0
}

test "months and regions are found in any case" {
  tiny = parse(smallest.replace(`"seed"`, `"coldest_month": "ICE", "seed"`))
  expect tiny.midwinter_month() == 1
  expect tiny.find_region("ash") == 0
  expect tiny.find_region("Oak") is none
}

test "a mistake in the calendar is refused" {
  expect refusal(smallest.replace(`"days": 5`, `"days": 0`))
    == `"calendar.months[0].days": must be 1 to 1000000`
  expect refusal(smallest.replace(`"Ice"`, `"sun"`))
    == `"calendar.months": can't have two months with the same name`
  expect refusal(smallest.replace(`{"name": "Sun", "days": 5}, {"name": "Ice", "days": 7}`, ""))
    == `"calendar.months": needs at least one month`
  expect refusal(smallest.replace(`"seed"`, `"coldest_month": "Mud", "seed"`))
    == `coldest_month has to be one of the calendar's months`
}

test "a mistake in a region is refused" {
  expect refusal(smallest.replace(`"arid"`, `"soggy"`))
    == `"regions[0].band": must be polar, subarctic, temperate, mediterranean, arid or tropical`
  expect refusal(smallest.replace(`"x": 0`, `"x": 1000001`))
    == `"regions[0].x": must be -1000000 to 1000000`
  expect refusal(smallest.replace(`"x": 0`, `"x": 0.0001`))
    == `"regions[0].x": must have at most 3 digits after the point`
  expect refusal(smallest.replace(`"x": 0`, `"x": 0, "coast": 1.5`))
    == `"regions[0].coast": must be 0 (inland) to 1 (open sea)`
  expect refusal(smallest.replace(`"x": 0`, `"x": 0, "elevation": "NaN"`))
    == `"regions[0].elevation": must be -10000 to 20000 metres`
  expect refusal(smallest.replace(`"x": 0`, `"x": 0, "elevaton": 9`))
    == `"regions[0]": line 3: elevaton isn't allowed here. Did you mean elevation?`
  expect refusal(smallest.replace(`"Ash"`, `"A\nsh"`))
    == `"regions[0].name": can't hold a control character`
  expect refusal(
    smallest.replace(`"arid"}`, `"arid"}, {"name": "ASH", "x": 9, "y": 9, "band": "arid"}`)
  ) == `"regions": can't have two regions with the same name`
  expect refusal(smallest.replace(`{"name": "Ash", "x": 0, "y": 1.5, "band": "arid"}`, ""))
    == `"regions": needs at least one region`
}

test "a mistake in the limit or the fronts is refused" {
  expect refusal(smallest.replace("0.1", "-0.1")) == `"max_degrees_per_unit": must be 0 to 100`
  expect refusal(smallest.replace(`"max_degrees_per_unit": 0.1,`, ""))
    == `"max_degrees_per_unit": is needed`
  expect refusal(smallest.replace(`"seed"`, `"fronts": {"width": 0}, "seed"`))
    == `"fronts.width": must be 0.001 to 1000000000`
  expect refusal(smallest.replace(`"seed"`, `"fronts": {"days_apart": 0}, "seed"`))
    == `"fronts.days_apart": must be 0.1 to 1000000000`
}

test "a damaged file is read or refused, without a crash" (position: u16, new_byte: u8?) {
  var source = copy smallest.bytes
  index = Int(position) % source.size
  if new_byte is some(byte) { source[index] = byte } else { source.truncate(index) }
  damaged = parse(source) catch _ { return }
  expect damaged.midwinter_month() < damaged.calendar.months.size
}

// Returns the smallest campaign with one more field, or another value for one that it has.
fn with_field(field: Str, value: Str) -> Text {
  (part, replacement) = match field {
    "x" => (`"x": 0`, "\"x\": {value}")
    "y" => (`"y": 1.5`, "\"y\": {value}")
    "days" => (`"days": 5`, "\"days\": {value}")
    "max_degrees_per_unit" => ("0.1", Text(value))
    "first_year" => (`"months"`, "\"first_year\": {value}, \"months\"")
    "width" | "days_apart" => (`"seed"`, "\"fronts\": \{\"{field}\": {value}}, \"seed\"")
    else => (`"band"`, "\"{field}\": {value}, \"band\"")
  }

  smallest.replace(part, replacement)
}

test "each range includes its ends, and nothing past them" {
  (field, too_low, lowest, highest, too_high) = each(
    ("x", "-1000000.001", "-1000000", "1000000", "1000000.001"),
    ("y", "-1000000.001", "-1000000", "1000000", "1000000.001"),
    ("elevation", "-10000.1", "-10000", "20000", "20000.1"),
    ("coast", "-0.001", "0", "1", "1.001"),
    ("max_degrees_per_unit", "-0.000001", "0", "100", "100.000001"),
    ("days", "0", "1", "1000000", "1000001"),
    ("first_year", "-1000000001", "-1000000000", "1000000000", "1000000001"),
    ("width", "0.0009", "0.001", "1000000000", "1000000001"),
    ("days_apart", "0.09", "0.1", "1000000000", "1000000001"),
  )
  expect parse(with_field(field, each(lowest, highest))) succeeds
  expect refusal(with_field(field, each(too_low, too_high))).contains("{field}\": must be")
}

test "a limit is read exactly, or else refused" {
  expect parse(with_field("max_degrees_per_unit", "0.000001")).max_degrees_per_unit.units == 1
  expect refusal(smallest.replace("0.1", "0.0000001"))
    == `"max_degrees_per_unit": must have at most 6 digits after the point`
}
