// These tests run the real main on a simulated machine.
import server/scenarios { CommandResult, run_command, start_command, write_file }
import ./sample

fn with_tool(scene: fn()) {
  scenarios.run(
    main,
    autostart: false,
    files: [("c.json", sample.source), ("bad.json", "\{}")],
    scene,
  )
}

fn headings(arguments: Str) -> List<Text> {
  result = run_command("c.json {arguments}")
  expect result.exit_code == 0 and result.stderr == ""
  result.stdout.lines().filter(line => line.contains("(day ")).map(line => Text(line))
}

fn refused(message: Str) -> CommandResult {
  CommandResult { exit_code: 2, stderr: "almanac: {message}\n" }
}

test "one region on one date" with scenarios {
  with_tool(() => {
    expect run_command("c.json --from '5 Thaw 1492' -n 1 -r 'elder vale'").stdout == """
      The Sundered Coast, seed 20

      5 Thaw 1492 (day 50)
        Elder Vale   -0.3°C  overcast 100%  heavy snow 16.8 cm  breeze NW 18 km/h

      """
  })
}

test "the span is a week from day 1, unless it's given" with scenarios {
  with_tool(() => {
    expect headings("") == List.filled_by(7, i => "{i + 1} Deepwinter 1492 (day {i + 1})")
    expect headings("--from 361 --to '1 Deepwinter 1493'")
      == ["45 Frostfall 1492 (day 361)", "1 Deepwinter 1493 (day 362)"]
    expect headings("--from -1 --days 2")
      == ["44 Frostfall 1491 (day -1)", "45 Frostfall 1491 (day 0)"]
    expect headings("--from 181 --to 181") == ["1 Lantern Feast 1492 (day 181)"]
    expect headings("--from 1000000000 -n 1") == ["37 Deepwinter 2771575 (day 1000000000)"]
  })
}

test "a seed always gives the same almanac, and another seed doesn't" with scenarios {
  with_tool(() => {
    first = run_command("c.json")
    expect run_command("c.json") == first
    expect run_command("c.json --seed 20") == first
    expect run_command("c.json --seed 21").stdout.lines()[1..] != first.stdout.lines()[1..]
  })
}

test "--seed gives the almanac that the same seed in the file does" with scenarios {
  with_tool(() => {
    seed = each("0", "21", "18446744073709551615")
    write_file("other.json", sample.source.replace(`"seed": 20`, "\"seed\": {seed}"))
    from_file = run_command("other.json")
    expect from_file.stdout.starts_with("The Sundered Coast, seed {seed}\n")
    expect run_command("c.json --seed {seed}") == from_file
  })
}

test "a span may reach the first and last day numbers, but not pass them" with scenarios {
  with_tool(() => {
    expect headings("--from -1000000000 -n 2").size == 2
    expect headings("--from 999999994").size == 7
    range = "day numbers run from -1,000,000,000 to 1,000,000,000"
    expect run_command("c.json --from 999999995") == refused("the span is too long: {range}")
    expect run_command("c.json --from -1000000001") == refused("--from: {range}")
    expect run_command("c.json --to 1000000001") == refused("--to: {range}")
  })
}

test "a date without its year is refused" with scenarios {
  with_tool(() => {
    expect run_command("c.json --from '3 Thaw'")
      == refused("--from: expected a day number, or a date written as DAY MONTH YEAR")
  })
}

test "a campaign that can't be read is refused" with scenarios {
  with_tool(() => {
    expect run_command("none.json") == refused("none.json: no such file or folder")
    expect run_command("bad.json") == refused(`bad.json: "name": is needed`)
  })
}

test "a span or a region that doesn't exist is refused" with scenarios {
  with_tool(() => {
    expect run_command("c.json --from '46 Thaw 1492'") == refused("--from: Thaw has 45 days")
    expect run_command("c.json --to '1 May 1492'")
      == refused("--to: the calendar has no month named May")
    expect run_command("c.json --from 50 --to 49")
      == refused("--to is before the first day, 5 Thaw 1492")
    expect run_command("c.json --from -5 -n {each(1_000_000_007, Int.max_value())}")
      == refused("the span is too long: day numbers run from -1,000,000,000 to 1,000,000,000")
    expect run_command("c.json -r Oz") == refused(
      "no region is named Oz. The campaign has Gullhaven, Elder Vale, Crow Pass, Wolfpine, "
        + "The Rime, Port Amber, Glass Waste, Fever Isles"
    )
    expect run_command("c.json --to 9 -n 3")
      == refused("give either --to or --days, but not both (see --help)")
    expect run_command("c.json -n 0") == refused("--days must be at least 1 (see --help)")
  })
}

test "a reader that goes away ends the tool with 141" with scenarios {
  with_tool(() => {
    process = start_command("c.json")
    process.close_output()
    expect process.wait_for_exit(1m) == 141
  })
}
