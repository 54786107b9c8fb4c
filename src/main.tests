// These tests run the real main on a simulated machine.
import server/scenarios { CommandResult, run_command, start_command, write_file }
import ./sample

const dry_road: [u8] = embed "pinned/dry-road.json"
const far_ends: [u8] = embed "pinned/far-ends.json"
const narrow_sea: [u8] = embed "pinned/narrow-sea.json"
const odd_isle: [u8] = embed "pinned/odd-isle.json"
const steep_country: [u8] = embed "pinned/steep-country.json"

fn with_tool(scene: fn()) {
  scenarios.run(
    main,
    autostart: false,
    files: [("c.json", sample.source), ("bad.json", "\{}")],
    scene,
  )
}

fn headings(arguments: Str) -> List<Text> {
  result = run_command("c.json {arguments}")
  expect result.exit_code == 0 and result.stderr == ""
  result.stdout.lines().filter(line => line.contains("(day ")).map(line => Text(line))
}

fn refused(message: Str) -> CommandResult {
  CommandResult { exit_code: 2, stderr: "almanac: {message}\n" }
}

test "one region on one date" with scenarios {
  with_tool(() => {
    expect run_command("c.json --from '5 Thaw 1492' -n 1 -r 'elder vale'").stdout == """
      The Sundered Coast, seed 20

      5 Thaw 1492 (day 50)
        Elder Vale   -0.3°C  overcast 100%  heavy snow 16.8 cm  breeze NW 18 km/h

      """
  })
}

test "regions are shown once each, in the order asked, on days before the first too"
    with scenarios {
  with_tool(() => {
    command = "c.json --from -1 --to '1 deepwinter 1492' -r 'the rime' -r Gullhaven -r 'The Rime'"
    expect run_command(command).stdout == """
      The Sundered Coast, seed 20

      44 Frostfall 1491 (day -1)
        The Rime   -25.4°C  fair      31%  dry                 breeze SW 17 km/h
        Gullhaven    5.8°C  overcast 100%  rain 3.5 mm         breeze W 25 km/h

      45 Frostfall 1491 (day 0)
        The Rime   -27.7°C  fair      46%  dry                 breeze SW 11 km/h
        Gullhaven    5.3°C  cloudy    82%  dry                 breeze W 18 km/h

      1 Deepwinter 1492 (day 1)
        The Rime   -25.8°C  cloudy    67%  dry                 breeze S 23 km/h
        Gullhaven    7.4°C  overcast 100%  rain 2.9 mm         wind SW 43 km/h

      """
  })
}

test "the limit evens out a peak and its valley, with no warning" with scenarios {
  with_tool(() => {
    write_file("steep.json", steep_country)
    result = run_command("steep.json --from 200 -n 2")
    expect result.exit_code == 0 and result.stderr == ""
    expect result.stdout == """
      Steep Country, seed 20

      19 Highsun 1492 (day 200)
        Peak      2.2°C  overcast  85%  drizzle 0.2 mm      breeze NW 27 km/h
        Valley    2.9°C  cloudy    68%  dry                 breeze NW 13 km/h

      20 Highsun 1492 (day 201)
        Peak      3.7°C  cloudy    58%  dry                 breeze N 6 km/h
        Valley    4.4°C  fair      42%  dry                 breeze N 3 km/h

      """
  })
}

test "the span is a week from day 1, unless it's given" with scenarios {
  with_tool(() => {
    expect headings("") == List.filled_by(7, i => "{i + 1} Deepwinter 1492 (day {i + 1})")
    expect headings("--from 361 --to '1 Deepwinter 1493'")
      == ["45 Frostfall 1492 (day 361)", "1 Deepwinter 1493 (day 362)"]
    expect headings("--from -1 --days 2")
      == ["44 Frostfall 1491 (day -1)", "45 Frostfall 1491 (day 0)"]
    expect headings("--from 181 --to 181") == ["1 Lantern Feast 1492 (day 181)"]
    expect headings("--from 1000000000 -n 1") == ["37 Deepwinter 2771575 (day 1000000000)"]
  })
}

test "a seed always gives the same almanac, and another seed doesn't" with scenarios {
  with_tool(() => {
    first = run_command("c.json")
    expect run_command("c.json") == first
    expect run_command("c.json --seed 20") == first
    expect run_command("c.json --seed 21").stdout.lines()[1..] != first.stdout.lines()[1..]
  })
}

test "--seed gives the almanac that the same seed in the file does" with scenarios {
  with_tool(() => {
    seed = each("0", "21", "18446744073709551615")
    write_file("other.json", sample.source.replace(`"seed": 20`, "\"seed\": {seed}"))
    from_file = run_command("other.json")
    expect from_file.stdout.starts_with("The Sundered Coast, seed {seed}\n")
    expect run_command("c.json --seed {seed}") == from_file
  })
}

test "a span may reach the first and last day numbers, but not pass them" with scenarios {
  with_tool(() => {
    expect headings("--from -1000000000 -n 2").size == 2
    expect headings("--from 999999994").size == 7
    range = "day numbers run from -1,000,000,000 to 1,000,000,000"
    expect run_command("c.json --from 999999995") == refused("the span is too long: {range}")
    expect run_command("c.json --from -1000000001") == refused("--from: {range}")
    expect run_command("c.json --to 1000000001") == refused("--to: {range}")
  })
}

test "a date without its year is refused" with scenarios {
  with_tool(() => {
    expect run_command("c.json --from '3 Thaw'")
      == refused("--from: expected a day number, or a date written as DAY MONTH YEAR")
  })
}

test "a campaign that can't be read is refused" with scenarios {
  with_tool(() => {
    expect run_command("none.json") == refused("none.json: no such file or folder")
    expect run_command("bad.json") == refused(`bad.json: "name": is needed`)
  })
}

test "a span or a region that doesn't exist is refused" with scenarios {
  with_tool(() => {
    expect run_command("c.json --from '46 Thaw 1492'") == refused("--from: Thaw has 45 days")
    expect run_command("c.json --from '2 Lantern Feast 1492'")
      == refused("--from: Lantern Feast has 1 day")
    expect run_command("c.json --to '1 May 1492'")
      == refused("--to: the calendar has no month named May")
    expect run_command("c.json --from 50 --to 49")
      == refused("--to is before the first day, 5 Thaw 1492")
    expect run_command("c.json --from -5 -n {each(1_000_000_007, Int.max_value())}")
      == refused("the span is too long: day numbers run from -1,000,000,000 to 1,000,000,000")
    expect run_command("c.json -r Oz") == refused(
      "no region is named Oz. The campaign has Gullhaven, Elder Vale, Crow Pass, Wolfpine, "
        + "The Rime, Port Amber, Glass Waste, Fever Isles"
    )
    expect run_command("c.json --to 9 -n 3")
      == refused("give either --to or --days, but not both (see --help)")
    expect run_command("c.json -n 0") == refused("--days must be at least 1 (see --help)")
  })
}

test "a reader that goes away ends the tool with 141" with scenarios {
  with_tool(() => {
    process = start_command("c.json")
    process.close_output()
    expect process.wait_for_exit(1m) == 141
  })
}

test "a journey is shown from its start to its arrival" with scenarios {
  with_tool(() => {
    expect run_command("c.json --journey Company").stdout == """
      The Sundered Coast, seed 20

      3 Thaw 1492 (day 48)
        Company    8.7°C  overcast 100%  heavy rain 21.8 mm  wind SW 52 km/h
          Gullhaven to Elder Vale, 171.2 to go, half pace

      4 Thaw 1492 (day 49)
        Company    4.3°C  overcast 100%  heavy rain 25.8 mm  breeze W 27 km/h
          Gullhaven to Elder Vale, 147.2 to go, half pace

      5 Thaw 1492 (day 50)
        Company    1.8°C  overcast 100%  rain 14.2 mm        wind NW 33 km/h
          Gullhaven to Elder Vale, 123.2 to go

      6 Thaw 1492 (day 51)
        Company    0.4°C  overcast 100%  rain 2.7 mm         breeze NW 25 km/h
          Gullhaven to Elder Vale, 75.2 to go

      7 Thaw 1492 (day 52)
        Company    3.4°C  cloudy    72%  dry                 breeze W 15 km/h
          Gullhaven to Elder Vale, 27.2 to go

      8 Thaw 1492 (day 53)
        Company    7.7°C  overcast  89%  drizzle 0.6 mm      breeze SW 21 km/h
          resting at Elder Vale

      9 Thaw 1492 (day 54)
        Company    8.1°C  overcast 100%  rain 5.0 mm         breeze SW 11 km/h
          Elder Vale to Crow Pass, 92.2 to go

      10 Thaw 1492 (day 55)
        Company    5.8°C  overcast 100%  rain 8.2 mm         breeze SW 17 km/h
          Elder Vale to Crow Pass, 62.2 to go

      11 Thaw 1492 (day 56)
        Company   -1.9°C  overcast 100%  snow 9.5 cm         breeze NW 18 km/h
          Elder Vale to Crow Pass, 32.2 to go

      12 Thaw 1492 (day 57)
        Company   -6.7°C  overcast  95%  light snow 1.8 cm   breeze NW 12 km/h
          Elder Vale to Crow Pass, 2.2 to go

      13 Thaw 1492 (day 58)
        Company   -8.6°C  overcast  90%  light snow 0.8 cm   breeze NW 13 km/h
          arrived at Crow Pass

      """
  })
}

fn day_numbers(arguments: Str) -> List<Int> {
  headings(arguments).filter_map(heading => heading.cut_last(' ').1?.trim_suffix(")").to_int())
}

test "days outside a journey are left out of the span" with scenarios {
  with_tool(() => {
    whole = List.filled_by(11, i => 48 + i)
    expect day_numbers("-j company -n 2") == [48, 49]
    expect day_numbers("-j company --to 48") == [48]
    expect day_numbers("-j company --from 40 -n 10") == [48, 49]
    expect day_numbers("-j company --from 57") == [57, 58]
    expect day_numbers("-j company --from 58 --to 900") == [58]
    expect day_numbers("-j company -n 10") == whole[..10]
    expect day_numbers("-j company -n {each(11, 12, Int.max_value())}") == whole
    expect day_numbers("-j company --from -1000000000") == whole
  })
}

test "-n may pass the last day number with a journey, but not without one" with scenarios {
  with_tool(() => {
    expect run_command("c.json -j Company --from 57 -n 2000000000").stdout == """
      The Sundered Coast, seed 20

      12 Thaw 1492 (day 57)
        Company   -6.7°C  overcast  95%  light snow 1.8 cm   breeze NW 12 km/h
          Elder Vale to Crow Pass, 2.2 to go

      13 Thaw 1492 (day 58)
        Company   -8.6°C  overcast  90%  light snow 0.8 cm   breeze NW 13 km/h
          arrived at Crow Pass

      """
    expect run_command("c.json --from 57 -n 2000000000")
      == refused("the span is too long: day numbers run from -1,000,000,000 to 1,000,000,000")
  })
}

test "a span with none of a journey's days is refused" with scenarios {
  with_tool(() => {
    span = each("--from 1 --to 47", "--from 40 -n 8", "--from 59", "--from 59 -n 3")
    expect run_command("c.json -j Company {span}") == refused(
      "none of those days is in journey Company, which runs from 3 Thaw 1492 to 13 Thaw 1492"
    )
    expect run_command("c.json -j Company --to 47")
      == refused("--to is before the first day, 3 Thaw 1492")
  })
}

test "a journey that doesn't exist is refused" with scenarios {
  with_tool(() => {
    expect run_command("c.json -j Oz")
      == refused("no journey is named Oz. The campaign has Company")
    write_file("plain.json", without_journeys())
    expect run_command("plain.json -j Oz")
      == refused("no journey is named Oz. The campaign has none")
  })
}

fn without_journeys() -> List<u8> { concat([sample.source.cut_bytes(",\n  \"journeys").0, "}"]) }

test "a journey that isn't shown changes nothing" with scenarios {
  with_tool(() => {
    write_file("plain.json", without_journeys())
    expect run_command("c.json --from 45 -n 20") == run_command("plain.json --from 45 -n 20")
  })
}

test "a journey that never arrives is refused for any days, but only when it's shown"
    with scenarios {
  with_tool(() => {
    write_file("late.json", sample.source.replace("3 Thaw 1492", "999999999"))
    expect run_command("late.json -j Company -n 1")
      == refused("journey Company hasn't arrived by the last day number, 1,000,000,000")
    expect run_command("late.json") == run_command("c.json")
  })
}

test "named regions follow the party, in the same columns" with scenarios {
  with_tool(() => {
    command = "c.json -j COMPANY --from '8 Thaw 1492' -n 30 -r 'Crow Pass' -r 'Elder Vale'"
    expect run_command(command).stdout == """
      The Sundered Coast, seed 20

      8 Thaw 1492 (day 53)
        Company       7.7°C  overcast  89%  drizzle 0.6 mm      breeze SW 21 km/h
          resting at Elder Vale
        Crow Pass    -6.1°C  cloudy    84%  light snow 0.1 cm   breeze SW 21 km/h
        Elder Vale    7.7°C  overcast  89%  drizzle 0.6 mm      breeze SW 21 km/h

      9 Thaw 1492 (day 54)
        Company       8.1°C  overcast 100%  rain 5.0 mm         breeze SW 11 km/h
          Elder Vale to Crow Pass, 92.2 to go
        Crow Pass    -5.4°C  overcast 100%  snow 5.0 cm         breeze SW 14 km/h
        Elder Vale    8.1°C  overcast 100%  rain 5.0 mm         breeze SW 11 km/h

      10 Thaw 1492 (day 55)
        Company       5.8°C  overcast 100%  rain 8.2 mm         breeze SW 17 km/h
          Elder Vale to Crow Pass, 62.2 to go
        Crow Pass    -2.6°C  overcast 100%  snow 6.2 cm         breeze S 19 km/h
        Elder Vale    9.4°C  overcast 100%  rain 9.0 mm         breeze SW 14 km/h

      11 Thaw 1492 (day 56)
        Company      -1.9°C  overcast 100%  snow 9.5 cm         breeze NW 18 km/h
          Elder Vale to Crow Pass, 32.2 to go
        Crow Pass    -5.4°C  overcast 100%  snow 11.4 cm        breeze W 14 km/h
        Elder Vale    5.2°C  overcast 100%  rain 5.4 mm         breeze NW 18 km/h

      12 Thaw 1492 (day 57)
        Company      -6.7°C  overcast  95%  light snow 1.8 cm   breeze NW 12 km/h
          Elder Vale to Crow Pass, 2.2 to go
        Crow Pass    -7.0°C  overcast  95%  light snow 1.8 cm   breeze NW 13 km/h
        Elder Vale    5.2°C  overcast  90%  drizzle 0.7 mm      breeze NW 10 km/h

      13 Thaw 1492 (day 58)
        Company      -8.6°C  overcast  90%  light snow 0.8 cm   breeze NW 13 km/h
          arrived at Crow Pass
        Crow Pass    -8.6°C  overcast  90%  light snow 0.8 cm   breeze NW 13 km/h
        Elder Vale    1.8°C  cloudy    76%  dry                 breeze NW 13 km/h

      """
  })
}

test "a party passes plain stops, and is slowed by the gales of the chosen seed" with scenarios {
  with_tool(() => {
    write_file("sea.json", narrow_sea)
    command = "sea.json -j Gull --seed 20 --from 80"
    expect run_command(command).stdout == """
      Narrow Sea, seed 20

      88 Dark 1 (day 88)
        Gull   -4.8°C  fair      47%  dry                 breeze SW 28 km/h
          resting at Skerry

      89 Dark 1 (day 89)
        Gull  -10.2°C  cloudy    84%  dry                 wind W 35 km/h
          Skerry to Ness, 76.8 to go

      90 Dark 1 (day 90)
        Gull   -1.1°C  cloudy    81%  dry                 breeze W 21 km/h
          Skerry to Ness, 16.3 to go

      91 Dark 1 (day 91)
        Gull    5.2°C  cloudy    80%  dry                 breeze SW 21 km/h
          Light to Quay, 82.5 to go

      92 Dark 1 (day 92)
        Gull    9.9°C  overcast  86%  drizzle 0.3 mm      wind SW 34 km/h
          Light to Quay, 22.0 to go

      93 Dark 1 (day 93)
        Gull   12.1°C  overcast 100%  rain 13.2 mm        gale SW 63 km/h
          Quay to Dunes, 50.0 to go, half pace

      94 Dark 1 (day 94)
        Gull    7.5°C  overcast 100%  heavy rain 19.9 mm  breeze W 27 km/h
          Quay to Dunes, 37.5 to go, half pace

      95 Dark 1 (day 95)
        Gull    1.9°C  overcast 100%  rain 5.2 mm         wind N 46 km/h
          Quay to Dunes, 25.0 to go

      96 Dark 1 (day 96)
        Gull   -3.5°C  clear      9%  dry                 wind N 30 km/h
          arrived at Dunes

      """
  })
}

test "a party keeps within the limit of a region that's off its road" with scenarios {
  with_tool(() => {
    write_file("isle.json", odd_isle)
    command = "isle.json -j Sledge -r Floe -r Horn -r Palms"
    expect run_command(command).stdout == """
      Odd Isle, seed 11

      180 Bright 0 (day 0)
        Sledge    5.2°C  fair      49%  dry                 breeze SW 9 km/h
          Floe to Palms, 100.0 to go
        Floe      5.2°C  fair      49%  dry                 breeze SW 9 km/h
        Horn      6.0°C  cloudy    68%  dry                 breeze W 15 km/h
        Palms    11.0°C  cloudy    76%  dry                 breeze W 12 km/h

      1 Dark 1 (day 1)
        Sledge    4.2°C  cloudy    80%  dry                 breeze SW 17 km/h
          Floe to Palms, 74.5 to go
        Floe      5.8°C  cloudy    78%  dry                 breeze SW 15 km/h
        Horn      6.7°C  overcast  88%  drizzle 0.3 mm      breeze SW 24 km/h
        Palms    11.7°C  overcast  90%  drizzle 1.6 mm      breeze SW 20 km/h

      2 Dark 1 (day 2)
        Sledge    4.9°C  overcast 100%  rain 12.4 mm        breeze SW 18 km/h
          Floe to Palms, 49.0 to go
        Floe      2.0°C  overcast 100%  drizzle 1.6 mm      breeze W 12 km/h
        Horn      4.2°C  overcast 100%  rain 8.9 mm         breeze SW 24 km/h
        Palms     9.2°C  overcast 100%  heavy rain 27.7 mm  breeze SW 27 km/h

      3 Dark 1 (day 3)
        Sledge    1.8°C  overcast 100%  heavy rain 22.9 mm  breeze NW 19 km/h
          Floe to Palms, 23.5 to go, half pace
        Floe     -2.8°C  overcast 100%  light snow 0.7 cm   breeze N 14 km/h
        Horn     -1.0°C  overcast 100%  snow 8.4 cm         breeze NW 22 km/h
        Palms     4.0°C  overcast 100%  heavy rain 37.0 mm  breeze NW 22 km/h

      4 Dark 1 (day 4)
        Sledge   -0.9°C  overcast 100%  snow 8.8 cm         breeze N 28 km/h
          Floe to Palms, 10.7 to go
        Floe     -6.0°C  cloudy    53%  dry                 breeze NW 15 km/h
        Horn     -4.9°C  overcast  91%  light snow 0.6 cm   wind N 30 km/h
        Palms     0.1°C  overcast 100%  rain 13.4 mm        wind N 30 km/h

      5 Dark 1 (day 5)
        Sledge    1.0°C  cloudy    63%  dry                 breeze NW 15 km/h
          arrived at Palms
        Floe     -4.1°C  fair      24%  dry                 breeze W 3 km/h
        Horn     -4.0°C  fair      48%  dry                 breeze NW 10 km/h
        Palms     1.0°C  cloudy    63%  dry                 breeze NW 15 km/h

      """
  })
}

test "a party doesn't take on the climate of a region that it crosses without a stop"
    with scenarios {
  with_tool(() => {
    write_file("road.json", dry_road)
    expect run_command("road.json -j Caravan -r Oasis").stdout == """
      Dry Road, seed 20

      6 Highsun 1492 (day 187)
        Caravan   40.1°C  fair      21%  dry                 breeze S 20 km/h
          West to East, 200.0 to go
        Oasis     29.8°C  cloudy    78%  dry                 breeze SW 10 km/h

      7 Highsun 1492 (day 188)
        Caravan   30.5°C  fair      41%  dry                 breeze S 21 km/h
          West to East, 100.0 to go
        Oasis     30.5°C  overcast 100%  heavy rain 29.9 mm  breeze S 21 km/h

      8 Highsun 1492 (day 189)
        Caravan   38.9°C  cloudy    51%  dry                 breeze S 13 km/h
          arrived at East
        Oasis     29.0°C  overcast 100%  heavy rain 42.8 mm  breeze N 4 km/h

      """
  })
}

test "a campaign with a journey shows every region without --journey" with scenarios {
  with_tool(() => {
    command = "c.json --from 50 -n 1"
    expect run_command(command).stdout == """
      The Sundered Coast, seed 20

      5 Thaw 1492 (day 50)
        Gullhaven      3.0°C  overcast 100%  rain 12.6 mm        wind NW 38 km/h
        Elder Vale    -0.3°C  overcast 100%  heavy snow 16.8 cm  breeze NW 18 km/h
        Crow Pass    -10.6°C  overcast 100%  heavy snow 21.7 cm  breeze SW 18 km/h
        Wolfpine     -19.8°C  overcast 100%  snow 2.8 cm         breeze NW 14 km/h
        The Rime     -26.9°C  cloudy    59%  dry                 breeze W 9 km/h
        Port Amber    14.0°C  overcast 100%  rain 4.8 mm         wind W 32 km/h
        Glass Waste   17.2°C  clear      0%  dry                 breeze SW 8 km/h
        Fever Isles   26.2°C  overcast 100%  rain 8.5 mm         wind SW 41 km/h

      """
  })
}

test "a journey to an unknown region refuses the campaign" with scenarios {
  with_tool(() => {
    write_file("isle.json", odd_isle.replace(`"region": "Palms"`, `"region": "Atlantis"`))
    expect run_command("isle.json")
      == refused("isle.json: journey Sledge: no region is named Atlantis")
  })
}

test "a journey that's too long is refused, even for its first day" with scenarios {
  with_tool(() => {
    write_file("isle.json", odd_isle.replace(`"pace": 25.5`, `"pace": 1000, "rest": 9999`))
    expect run_command("isle.json -j Sledge -n 1")
      == refused("journey Sledge hasn't arrived by its 10,000th day")
  })
}

test "--imperial shows Fahrenheit, inches and miles an hour" with scenarios {
  with_tool(() => {
    command = "c.json --from '3 Thaw 1492' -n 3 -r Gullhaven -r 'Crow Pass'"
    expect run_command("{command} --imperial").stdout == """
      The Sundered Coast, seed 20

      3 Thaw 1492 (day 48)
        Gullhaven     48°F  overcast 100%  heavy rain 0.86 in  wind SW 32 mph
        Crow Pass     20°F  cloudy    63%  dry                 breeze S 11 mph

      4 Thaw 1492 (day 49)
        Gullhaven     40°F  overcast 100%  heavy rain 1.01 in  wind W 20 mph
        Crow Pass     25°F  overcast 100%  snow 2.5 in         wind S 29 mph

      5 Thaw 1492 (day 50)
        Gullhaven     37°F  overcast 100%  rain 0.50 in        wind NW 24 mph
        Crow Pass     13°F  overcast 100%  heavy snow 8.5 in   breeze SW 11 mph

      """
    expect run_command(command).stdout == """
      The Sundered Coast, seed 20

      3 Thaw 1492 (day 48)
        Gullhaven    8.7°C  overcast 100%  heavy rain 21.8 mm  wind SW 52 km/h
        Crow Pass   -6.6°C  cloudy    63%  dry                 breeze S 18 km/h

      4 Thaw 1492 (day 49)
        Gullhaven    4.5°C  overcast 100%  heavy rain 25.7 mm  wind W 32 km/h
        Crow Pass   -4.1°C  overcast 100%  snow 6.4 cm         wind S 46 km/h

      5 Thaw 1492 (day 50)
        Gullhaven    3.0°C  overcast 100%  rain 12.6 mm        wind NW 38 km/h
        Crow Pass  -10.6°C  overcast 100%  heavy snow 21.7 cm  breeze SW 18 km/h

      """
  })
}

test "the help lists --imperial" with scenarios {
  with_tool(() => {
    expect run_command("--help").stdout.contains("\n  --imperial  ")
  })
}

test "--imperial converts a party's weather, but not its distance to go" with scenarios {
  with_tool(() => {
    command = "c.json -j Company -r 'Crow Pass' --imperial"
    expect run_command(command).stdout == """
      The Sundered Coast, seed 20

      3 Thaw 1492 (day 48)
        Company       48°F  overcast 100%  heavy rain 0.86 in  wind SW 32 mph
          Gullhaven to Elder Vale, 171.2 to go, half pace
        Crow Pass     20°F  cloudy    63%  dry                 breeze S 11 mph

      4 Thaw 1492 (day 49)
        Company       40°F  overcast 100%  heavy rain 1.02 in  breeze W 17 mph
          Gullhaven to Elder Vale, 147.2 to go, half pace
        Crow Pass     25°F  overcast 100%  snow 2.5 in         wind S 29 mph

      5 Thaw 1492 (day 50)
        Company       35°F  overcast 100%  rain 0.56 in        wind NW 21 mph
          Gullhaven to Elder Vale, 123.2 to go
        Crow Pass     13°F  overcast 100%  heavy snow 8.5 in   breeze SW 11 mph

      6 Thaw 1492 (day 51)
        Company       33°F  overcast 100%  rain 0.11 in        breeze NW 16 mph
          Gullhaven to Elder Vale, 75.2 to go
        Crow Pass      6°F  overcast 100%  snow 4.5 in         breeze NW 13 mph

      7 Thaw 1492 (day 52)
        Company       38°F  cloudy    72%  dry                 breeze W 9 mph
          Gullhaven to Elder Vale, 27.2 to go
        Crow Pass      9°F  overcast  89%  light snow 0.3 in   breeze NW 12 mph

      8 Thaw 1492 (day 53)
        Company       46°F  overcast  89%  drizzle 0.02 in     breeze SW 13 mph
          resting at Elder Vale
        Crow Pass     21°F  cloudy    84%  light snow 0.1 in   breeze SW 13 mph

      9 Thaw 1492 (day 54)
        Company       47°F  overcast 100%  rain 0.20 in        breeze SW 7 mph
          Elder Vale to Crow Pass, 92.2 to go
        Crow Pass     22°F  overcast 100%  snow 2.0 in         breeze SW 9 mph

      10 Thaw 1492 (day 55)
        Company       42°F  overcast 100%  rain 0.32 in        breeze SW 11 mph
          Elder Vale to Crow Pass, 62.2 to go
        Crow Pass     27°F  overcast 100%  snow 2.4 in         breeze S 12 mph

      11 Thaw 1492 (day 56)
        Company       29°F  overcast 100%  snow 3.7 in         breeze NW 11 mph
          Elder Vale to Crow Pass, 32.2 to go
        Crow Pass     22°F  overcast 100%  snow 4.5 in         breeze W 9 mph

      12 Thaw 1492 (day 57)
        Company       20°F  overcast  95%  light snow 0.7 in   breeze NW 7 mph
          Elder Vale to Crow Pass, 2.2 to go
        Crow Pass     19°F  overcast  95%  light snow 0.7 in   breeze NW 8 mph

      13 Thaw 1492 (day 58)
        Company       17°F  overcast  90%  light snow 0.3 in   breeze NW 8 mph
          arrived at Crow Pass
        Crow Pass     17°F  overcast  90%  light snow 0.3 in   breeze NW 8 mph

      """
  })
}

test "half a degree Fahrenheit goes upward, even below zero" with scenarios {
  with_tool(() => {
    command = "c.json --from 2162 -n 1 -r 'Glass Waste' -r 'Crow Pass' --imperial"
    expect run_command(command).stdout == """
      The Sundered Coast, seed 20

      41 Frostfall 1497 (day 2162)
        Glass Waste     55°F  clear      6%  dry                 breeze E 2 mph
        Crow Pass       -8°F  cloudy    55%  dry                 wind NW 21 mph

      """
  })
}

test "0°F has no minus sign, and calm has no figure" with scenarios {
  with_tool(() => {
    command = "c.json --from 3584 -n 1 -r 'Crow Pass' -r 'The Rime' --imperial"
    expect run_command(command).stdout == """
      The Sundered Coast, seed 20

      19 Frostfall 1501 (day 3584)
        Crow Pass      0°F  overcast 100%  heavy snow 6.9 in   wind N 29 mph
        The Rime     -14°F  clear     19%  dry                 calm

      """
  })
}

test "whatever falls shows as more than 0 inches" with scenarios {
  with_tool(() => {
    command = "c.json --from 33 -n 1 -r Gullhaven -r 'The Rime' --imperial"
    expect run_command(command).stdout == """
      The Sundered Coast, seed 20

      33 Deepwinter 1492 (day 33)
        Gullhaven     41°F  cloudy    84%  drizzle 0.01 in     wind W 19 mph
        The Rime      -7°F  overcast  87%  light snow 0.1 in   breeze NE 9 mph

      """
  })
}

test "the words go by the metric figures" with scenarios {
  with_tool(() => {
    command = "c.json --from 78582 -n 1 -r 'Elder Vale' -r 'Fever Isles' --imperial"
    expect run_command(command).stdout == """
      The Sundered Coast, seed 20

      19 Harvest 1709 (day 78582)
        Elder Vale      58°F  overcast 100%  rain 0.59 in        breeze W 9 mph
        Fever Isles     79°F  overcast 100%  heavy rain 0.59 in  breeze SE 4 mph

      """
  })
}

test "the widest imperial figures keep to their columns" with scenarios {
  with_tool(() => {
    write_file("far.json", far_ends)
    command = "far.json --from 1342 -n 1 --imperial"
    expect run_command(command).stdout == """
      Far Ends, seed 3

      2 Bright 34 (day 1342)
        Sky Peak   -154°F  overcast 100%  heavy snow 42.8 in  storm SW 58 mph
        Pit         197°F  overcast 100%  heavy rain 2.50 in  gale SW 39 mph
        Cap        -212°F  overcast 100%  snow 2.5 in         gale SW 47 mph

      """
  })
}

fn only_row(arguments: Str) -> Text {
  run_command("c.json -n 1 {arguments}").stdout.lines()[3].words().list().join(" ")
}

test "snow just below freezing is at 31°F, and a dry day as cold is at 32°F" with scenarios {
  with_tool(() => {
    snowy = "--from 94 -r Gullhaven"
    expect only_row(snowy) == "Gullhaven -0.2°C overcast 100% snow 9.5 cm wind N 47 km/h"
    expect run_command("c.json -n 1 {snowy} --imperial").stdout == """
      The Sundered Coast, seed 20

      4 Seedtime 1492 (day 94)
        Gullhaven     31°F  overcast 100%  snow 3.7 in         wind N 29 mph

      """

    dry = "--from 10 -r Gullhaven"
    expect only_row(dry) == "Gullhaven -0.2°C cloudy 63% dry breeze NE 5 km/h"
    expect run_command("c.json -n 1 {dry} --imperial").stdout == """
      The Sundered Coast, seed 20

      10 Deepwinter 1492 (day 10)
        Gullhaven     32°F  cloudy    63%  dry                 breeze NE 3 mph

      """
  })
}

test "--imperial changes no error" with scenarios {
  with_tool(() => {
    command = each(
      "none.json",
      "bad.json",
      "c.json -r Oz",
      "c.json -j Oz",
      "c.json -n 0",
      "c.json --to 9 -n 3",
      "c.json --from 50 --to 49",
      "c.json -j Company --from 59",
    )
    metric = run_command(command)
    expect metric.exit_code == 2 and run_command("{command} --imperial") == metric
  })
}
