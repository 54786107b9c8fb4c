// The days that the command shows, with and without a journey.
import server/scenarios { run_command }
import ../main { headings, refused, with_tool }

fn day_numbers(arguments: Str) -> List<Int> {
  headings(arguments).filter_map(heading => heading.cut_last(' ').1?.trim_suffix(")").to_int())
}

test "the span is a week from day 1, unless it's given" with scenarios {
  with_tool(() => {
    expect headings("") == List.filled_by(7, i => "{i + 1} Deepwinter 1492 (day {i + 1})")
    expect headings("--from 361 --to '1 Deepwinter 1493'")
      == ["45 Frostfall 1492 (day 361)", "1 Deepwinter 1493 (day 362)"]
    expect headings("--from -1 --days 2")
      == ["44 Frostfall 1491 (day -1)", "45 Frostfall 1491 (day 0)"]
    expect headings("--from 181 --to 181") == ["1 Lantern Feast 1492 (day 181)"]
    expect headings("--from 1000000000 -n 1") == ["37 Deepwinter 2771575 (day 1000000000)"]
  })
}

test "days outside a journey are left out of the span" with scenarios {
  with_tool(() => {
    whole = List.filled_by(11, i => 48 + i)
    expect day_numbers("-j company -n 2") == [48, 49]
    expect day_numbers("-j company --to 48") == [48]
    expect day_numbers("-j company --from 40 -n 10") == [48, 49]
    expect day_numbers("-j company --from 57") == [57, 58]
    expect day_numbers("-j company --from 58 --to 900") == [58]
    expect day_numbers("-j company -n 10") == whole[..10]
    expect day_numbers("-j company -n {each(11, 12, Int.max_value())}") == whole
    expect day_numbers("-j company --from -1000000000") == whole
  })
}

test "a span may reach the first and last day numbers, but not pass them" with scenarios {
  with_tool(() => {
    expect headings("--from -1000000000 -n 2").size == 2
    expect headings("--from 999999994").size == 7
    range = "day numbers run from -1,000,000,000 to 1,000,000,000"
    expect run_command("c.json --from 999999995") == refused("the span is too long: {range}")
    expect run_command("c.json --from -1000000001") == refused("--from: {range}")
    expect run_command("c.json --to 1000000001") == refused("--to: {range}")
  })
}

test "-n may pass the last day number with a journey, but not without one" with scenarios {
  with_tool(() => {
    expect run_command("c.json -j Company --from 57 -n 2000000000").stdout == """
      The Sundered Coast, seed 20

      12 Thaw 1492 (day 57)
        Company   -6.7°C  overcast  95%  light snow 1.8 cm   breeze NW 12 km/h
          Elder Vale to Crow Pass, 2.2 to go

      13 Thaw 1492 (day 58)
        Company   -8.6°C  overcast  90%  light snow 0.8 cm   breeze NW 13 km/h
          arrived at Crow Pass

      """
    expect run_command("c.json --from 57 -n 2000000000")
      == refused("the span is too long: day numbers run from -1,000,000,000 to 1,000,000,000")
  })
}

test "a date without its year is refused" with scenarios {
  with_tool(() => {
    expect run_command("c.json --from '3 Thaw'")
      == refused("--from: expected a day number, or a date written as DAY MONTH YEAR")
  })
}

test "a span that doesn't exist is refused" with scenarios {
  with_tool(() => {
    expect run_command("c.json --from '46 Thaw 1492'") == refused("--from: Thaw has 45 days")
    expect run_command("c.json --from '2 Lantern Feast 1492'")
      == refused("--from: Lantern Feast has 1 day")
    expect run_command("c.json --to '1 May 1492'")
      == refused("--to: the calendar has no month named May")
    expect run_command("c.json --from 50 --to 49")
      == refused("--to is before the first day, 5 Thaw 1492")
    expect run_command("c.json --from -5 -n {each(1_000_000_007, Int.max_value())}")
      == refused("the span is too long: day numbers run from -1,000,000,000 to 1,000,000,000")
    expect run_command("c.json --to 9 -n 3")
      == refused("give either --to or --days, but not both (see --help)")
    expect run_command("c.json -n 0") == refused("--days must be at least 1 (see --help)")
  })
}

test "a span with none of a journey's days is refused" with scenarios {
  with_tool(() => {
    span = each("--from 1 --to 47", "--from 40 -n 8", "--from 59", "--from 59 -n 3")
    expect run_command("c.json -j Company {span}") == refused(
      "none of those days is in journey Company, which runs from 3 Thaw 1492 to 13 Thaw 1492"
    )
    expect run_command("c.json -j Company --to 47")
      == refused("--to is before the first day, 3 Thaw 1492")
  })
}
