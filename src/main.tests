// These tests run the real main on a simulated machine. This file has the campaign's file, the seed
// and the output. Each other subject has a file in command/, with its refusals at the end.
import server/scenarios { CommandResult, run_command, start_command, write_file }
import ./sample

// Runs `scene` on a machine where c.json is the example campaign, and bad.json is an empty object.
pub fn with_tool(scene: fn()) {
  scenarios.run(
    main,
    autostart: false,
    files: [("c.json", sample.source), ("bad.json", "\{}")],
    scene,
  )
}

pub fn refused(message: Str) -> CommandResult {
  CommandResult { exit_code: 2, stderr: "almanac: {message}\n" }
}

// The heading of each day that's shown for the example campaign.
pub fn headings(arguments: Str) -> List<Text> {
  result = run_command("c.json {arguments}")
  expect result.exit_code == 0 and result.stderr == ""
  result.stdout.lines().filter(line => line.contains("(day ")).map(line => Text(line))
}

test "a seed always gives the same almanac, and another seed doesn't" with scenarios {
  with_tool(() => {
    first = run_command("c.json")
    expect run_command("c.json") == first
    expect run_command("c.json --seed 20") == first
    expect run_command("c.json --seed 21").stdout.lines()[1..] != first.stdout.lines()[1..]
  })
}

test "--seed gives the almanac that the same seed in the file does" with scenarios {
  with_tool(() => {
    seed = each("0", "21", "18446744073709551615")
    write_file("other.json", sample.source.replace(`"seed": 20`, "\"seed\": {seed}"))
    from_file = run_command("other.json")
    expect from_file.stdout.starts_with("The Sundered Coast, seed {seed}\n")
    expect run_command("c.json --seed {seed}") == from_file
  })
}

test "a reader that goes away ends the tool with 141" with scenarios {
  with_tool(() => {
    process = start_command("c.json")
    process.close_output()
    expect process.wait_for_exit(1m) == 141
  })
}

test "a campaign that can't be read is refused" with scenarios {
  with_tool(() => {
    expect run_command("none.json") == refused("none.json: no such file or folder")
    expect run_command("bad.json") == refused(`bad.json: "name": is needed`)
  })
}
