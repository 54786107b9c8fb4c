// These tests run the real main on a simulated machine.
import server/scenarios { CommandResult, run_command, start_command, write_file }
import ./sample

fn with_tool(scene: fn()) {
  scenarios.run(
    main,
    autostart: false,
    files: [("c.json", sample.source), ("bad.json", "\{}")],
    scene,
  )
}

fn headings(arguments: Str) -> List<Text> {
  result = run_command("c.json {arguments}")
  expect result.exit_code == 0 and result.stderr == ""
  result.stdout.lines().filter(line => line.contains("(day ")).map(line => Text(line))
}

fn refused(message: Str) -> CommandResult {
  CommandResult { exit_code: 2, stderr: "almanac: {message}\n" }
}

test "one region on one date" with scenarios {
  with_tool(() => {
    expect run_command("c.json --from '5 Thaw 1492' -n 1 -r 'elder vale'").stdout == """
      The Sundered Coast, seed 20

      5 Thaw 1492 (day 50)
        Elder Vale   -0.3°C  overcast 100%  heavy snow 16.8 cm  breeze NW 18 km/h

      """
  })
}

test "the span is a week from day 1, unless it's given" with scenarios {
  with_tool(() => {
    expect headings("") == List.filled_by(7, i => "{i + 1} Deepwinter 1492 (day {i + 1})")
    expect headings("--from 361 --to '1 Deepwinter 1493'")
      == ["45 Frostfall 1492 (day 361)", "1 Deepwinter 1493 (day 362)"]
    expect headings("--from -1 --days 2")
      == ["44 Frostfall 1491 (day -1)", "45 Frostfall 1491 (day 0)"]
    expect headings("--from 181 --to 181") == ["1 Lantern Feast 1492 (day 181)"]
    expect headings("--from 1000000000 -n 1") == ["37 Deepwinter 2771575 (day 1000000000)"]
  })
}

test "a seed always gives the same almanac, and another seed doesn't" with scenarios {
  with_tool(() => {
    first = run_command("c.json")
    expect run_command("c.json") == first
    expect run_command("c.json --seed 20") == first
    expect run_command("c.json --seed 21").stdout.lines()[1..] != first.stdout.lines()[1..]
  })
}

test "--seed gives the almanac that the same seed in the file does" with scenarios {
  with_tool(() => {
    seed = each("0", "21", "18446744073709551615")
    write_file("other.json", sample.source.replace(`"seed": 20`, "\"seed\": {seed}"))
    from_file = run_command("other.json")
    expect from_file.stdout.starts_with("The Sundered Coast, seed {seed}\n")
    expect run_command("c.json --seed {seed}") == from_file
  })
}

test "a span may reach the first and last day numbers, but not pass them" with scenarios {
  with_tool(() => {
    expect headings("--from -1000000000 -n 2").size == 2
    expect headings("--from 999999994").size == 7
    range = "day numbers run from -1,000,000,000 to 1,000,000,000"
    expect run_command("c.json --from 999999995") == refused("the span is too long: {range}")
    expect run_command("c.json --from -1000000001") == refused("--from: {range}")
    expect run_command("c.json --to 1000000001") == refused("--to: {range}")
  })
}

test "a date without its year is refused" with scenarios {
  with_tool(() => {
    expect run_command("c.json --from '3 Thaw'")
      == refused("--from: expected a day number, or a date written as DAY MONTH YEAR")
  })
}

test "a campaign that can't be read is refused" with scenarios {
  with_tool(() => {
    expect run_command("none.json") == refused("none.json: no such file or folder")
    expect run_command("bad.json") == refused(`bad.json: "name": is needed`)
  })
}

test "a span or a region that doesn't exist is refused" with scenarios {
  with_tool(() => {
    expect run_command("c.json --from '46 Thaw 1492'") == refused("--from: Thaw has 45 days")
    expect run_command("c.json --to '1 May 1492'")
      == refused("--to: the calendar has no month named May")
    expect run_command("c.json --from 50 --to 49")
      == refused("--to is before the first day, 5 Thaw 1492")
    expect run_command("c.json --from -5 -n {each(1_000_000_007, Int.max_value())}")
      == refused("the span is too long: day numbers run from -1,000,000,000 to 1,000,000,000")
    expect run_command("c.json -r Oz") == refused(
      "no region is named Oz. The campaign has Gullhaven, Elder Vale, Crow Pass, Wolfpine, "
        + "The Rime, Port Amber, Glass Waste, Fever Isles"
    )
    expect run_command("c.json --to 9 -n 3")
      == refused("give either --to or --days, but not both (see --help)")
    expect run_command("c.json -n 0") == refused("--days must be at least 1 (see --help)")
  })
}

test "a reader that goes away ends the tool with 141" with scenarios {
  with_tool(() => {
    process = start_command("c.json")
    process.close_output()
    expect process.wait_for_exit(1m) == 141
  })
}

test "a journey is shown from its start to its arrival" with scenarios {
  with_tool(() => {
    expect run_command("c.json --journey Company").stdout == """
      The Sundered Coast, seed 20

      3 Thaw 1492 (day 48)
        Company    8.7°C  overcast 100%  heavy rain 21.8 mm  wind SW 52 km/h
          Gullhaven to Elder Vale, 171.2 to go, half pace

      4 Thaw 1492 (day 49)
        Company    4.3°C  overcast 100%  heavy rain 25.8 mm  breeze W 27 km/h
          Gullhaven to Elder Vale, 147.2 to go, half pace

      5 Thaw 1492 (day 50)
        Company    1.8°C  overcast 100%  rain 14.2 mm        wind NW 33 km/h
          Gullhaven to Elder Vale, 123.2 to go

      6 Thaw 1492 (day 51)
        Company    0.4°C  overcast 100%  rain 2.7 mm         breeze NW 25 km/h
          Gullhaven to Elder Vale, 75.2 to go

      7 Thaw 1492 (day 52)
        Company    3.4°C  cloudy    72%  dry                 breeze W 15 km/h
          Gullhaven to Elder Vale, 27.2 to go

      8 Thaw 1492 (day 53)
        Company    7.7°C  overcast  89%  drizzle 0.6 mm      breeze SW 21 km/h
          resting at Elder Vale

      9 Thaw 1492 (day 54)
        Company    8.1°C  overcast 100%  rain 5.0 mm         breeze SW 11 km/h
          Elder Vale to Crow Pass, 92.2 to go

      10 Thaw 1492 (day 55)
        Company    5.8°C  overcast 100%  rain 8.2 mm         breeze SW 17 km/h
          Elder Vale to Crow Pass, 62.2 to go

      11 Thaw 1492 (day 56)
        Company   -1.9°C  overcast 100%  snow 9.5 cm         breeze NW 18 km/h
          Elder Vale to Crow Pass, 32.2 to go

      12 Thaw 1492 (day 57)
        Company   -6.7°C  overcast  95%  light snow 1.8 cm   breeze NW 12 km/h
          Elder Vale to Crow Pass, 2.2 to go

      13 Thaw 1492 (day 58)
        Company   -8.6°C  overcast  90%  light snow 0.8 cm   breeze NW 13 km/h
          arrived at Crow Pass

      """
  })
}

fn day_numbers(arguments: Str) -> List<Int> {
  headings(arguments).filter_map(heading => heading.cut_last(' ').1?.trim_suffix(")").to_int())
}

test "days outside a journey are left out of the span" with scenarios {
  with_tool(() => {
    whole = List.filled_by(11, i => 48 + i)
    expect day_numbers("-j company -n 2") == [48, 49]
    expect day_numbers("-j company --to 48") == [48]
    expect day_numbers("-j company --from 40 -n 10") == [48, 49]
    expect day_numbers("-j company --from 57") == [57, 58]
    expect day_numbers("-j company --from 58 --to 900") == [58]
    expect day_numbers("-j company -n 10") == whole[..10]
    expect day_numbers("-j company -n {each(11, 12, Int.max_value())}") == whole
    expect day_numbers("-j company --from -1000000000") == whole
  })
}

test "a span with none of a journey's days is refused" with scenarios {
  with_tool(() => {
    span = each("--from 1 --to 47", "--from 40 -n 8", "--from 59", "--from 59 -n 3")
    expect run_command("c.json -j Company {span}") == refused(
      "none of those days is in journey Company, which runs from 3 Thaw 1492 to 13 Thaw 1492"
    )
    expect run_command("c.json -j Company --to 47")
      == refused("--to is before the first day, 3 Thaw 1492")
  })
}

test "a journey that doesn't exist is refused" with scenarios {
  with_tool(() => {
    expect run_command("c.json -j Oz")
      == refused("no journey is named Oz. The campaign has Company")
    write_file("plain.json", without_journeys())
    expect run_command("plain.json -j Oz")
      == refused("no journey is named Oz. The campaign has none")
  })
}

fn without_journeys() -> List<u8> { concat([sample.source.cut_bytes(",\n  \"journeys").0, "}"]) }

test "a journey that isn't shown changes nothing" with scenarios {
  with_tool(() => {
    write_file("plain.json", without_journeys())
    expect run_command("c.json --from 45 -n 20") == run_command("plain.json --from 45 -n 20")
  })
}

test "a journey that never arrives is refused for any days, but only when it's shown"
    with scenarios {
  with_tool(() => {
    write_file("late.json", sample.source.replace("3 Thaw 1492", "999999999"))
    expect run_command("late.json -j Company -n 1")
      == refused("journey Company hasn't arrived by the last day number, 1,000,000,000")
    expect run_command("late.json") == run_command("c.json")
  })
}
