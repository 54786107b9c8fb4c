import ./helpers { refusal }

const template = `
  {"name": "Tiny", "seed": 1, "max_degrees_per_unit": 0.1,
  "calendar": {"months": [{"name": "Sun", "days": 5}, {"name": "Ice", "days": 7}]},
  "regions": [
    {"name": "Ash", "x": 0, "y": 0, "band": "arid"},
    {"name": "Birch", "x": 30, "y": 40, "band": "arid"},
    {"name": "Cedar", "x": 30, "y": 50.001, "band": "arid"},
    {"name": "Ash Heights", "x": 0, "y": 0, "elevation": 900, "band": "arid"}],
  "journeys": [{"name": "Trek", "start": "2 Ice 1", "stops": [
    {"region": "Ash", "pace": 12.5}, {"region": "birch", "rest": 2}, {"region": "Cedar"}]}]}
  `

fn route_with(part: Str, replacement: Str) -> Route {
  world = campaign.parse(template.replace(part, replacement))
  world.journeys[0].route(world)
}

test "a route has a leg from each stop to the next, and a pace holds until it's changed" {
  expect route_with("Trek", "Trek") == Route {
    start: 7,
    legs: [
      Leg { from: 0, to: 1, length: 50, rest: 0, pace: 12.5, ends_in_halt: true },
      Leg { from: 1, to: 2, length: 10.1, rest: 2, pace: 12.5, ends_in_halt: true },
    ],
  }

  expect route_with(`"rest": 2`, `"pace": 3`).legs.map(leg => leg.pace) == [12.5, 3]
}

test "a march halts at a stop with a rest or a pace, and at the last" {
  expect route_with(`"rest": 2`, each(`"rest": 1`, `"pace": 12.5`)).legs[0].ends_in_halt
  expect route_with(`, "rest": 2`, "").legs.map(leg => leg.ends_in_halt) == [false, true]
}

test "a journey may come back to a stop, or have a region's name" {
  expect refusal(template.replace(`"region": "Cedar"`, `"region": "Ash"`)) == "accepted"
  expect refusal(template.replace("Trek", "Ash")) == "accepted"
}

test "the start is a day number or a date, as text" {
  expect route_with("2 Ice 1", "-3").start == -3
  expect refusal(template.replace("2 Ice 1", "8 Ice 1")) == "journey Trek: start: Ice has 7 days"
  expect refusal(template.replace("2 Ice 1", "1000000001"))
    .starts_with("journey Trek: start: day numbers run from")
  expect refusal(template.replace(`"2 Ice 1"`, "7")).starts_with(`"journeys[0].start": `)
}

test "every unknown region is named, once" {
  expect refusal(template.replace("birch", "Oz")) == "journey Trek: no region is named Oz"
  expect refusal(template.replace(`"birch"`, `"Oz"}, {"region": "Mu"}, {"region": "Oz"`))
    == "journey Trek: no region is named Oz or Mu"
}

test "two stops in a row can't be at the same place, even in different regions" {
  next = each("ash", "Ash Heights")
  expect refusal(template.replace("birch", next))
    == "journey Trek: Ash and the next stop, {next}, are at the same place"
}

test "a mistake in the stops is refused" {
  expect refusal(template.replace(`, {"region": "birch", "rest": 2}, {"region": "Cedar"}`, ""))
    == `"journeys[0].stops": needs at least two stops`
  expect refusal(template.replace(`"pace": 12.5`, `"rest": 1`))
    == `"journeys[0].stops": needs a pace at the first stop`
  expect refusal(template.replace(`"Cedar"}`, each(`"Cedar", "pace": 1}`, `"Cedar", "rest": 1}`)))
    == `"journeys[0].stops": can't have a pace or a rest at the last stop`
  expect refusal(template.replace(`"rest"`, `"rests"`)).contains("rests isn't allowed here")
}

test "a pace and a rest include the ends of their ranges, and nothing past them" {
  expect refusal(template.replace("12.5", each("0.1", "1000000"))) == "accepted"
  expect refusal(template.replace("12.5", each("0", "1000000.1")))
    == `"journeys[0].stops[0].pace": must be 0.1 to 1000000`
  expect refusal(template.replace("12.5", "12.55"))
    .starts_with(`"journeys[0].stops[0].pace": must have at most 1`)
  expect refusal(template.replace(`"rest": 2`, "\"rest\": {each(1, 10_000)}")) == "accepted"
  expect refusal(template.replace(`"rest": 2`, "\"rest\": {each("0", "10001", "1.5")}"))
    .starts_with(`"journeys[0].stops[1].rest": must be`)
}

// Returns why the campaign is refused once it has a second journey, from Ash to `region`.
fn refusal_of_second(name: Str, region: Str) -> Text {
  second =
    `{"name": "NAME", "start": "1", "stops": [{"region": "Ash", "pace": 1}, {"region": "TO"}]}`
  refusal(template.replace("]}]}", "]}, {second.replace("NAME", name).replace("TO", region)}]}"))
}

test "every journey is checked, and is named as a region is" {
  expect refusal_of_second("Hike", "Cedar") == "accepted"
  expect refusal_of_second("Hike", "Oz") == "journey Hike: no region is named Oz"
  expect refusal_of_second("TREK", "Cedar")
    == `"journeys": can't have two journeys with the same name`
  expect refusal_of_second("Hike ", "Cedar")
    == `"journeys[1].name": can't begin or end with a space`
}

test "a damaged journey is read or refused, without a crash" (position: u8, new_byte: u8) {
  var source = copy template.bytes
  source[source.size - 1 - Int(position) % 150] = new_byte
  damaged = campaign.parse(source) catch _ { return }
  for journey in damaged.journeys { expect journey.route(damaged) succeeds }
}
