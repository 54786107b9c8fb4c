// Showing the weather with --imperial.
import server/scenarios { run_command, write_file }
import ../helpers { unpadded }
import ../main { with_tool }

const far_ends: [u8] = embed "../pinned/far-ends.json"

fn only_row(arguments: Str) -> Text {
  unpadded(run_command("c.json -n 1 {arguments}").stdout.lines()[3])
}

test "--imperial shows Fahrenheit, inches and miles an hour" with scenarios {
  with_tool(() => {
    command = "c.json --from '3 Thaw 1492' -n 3 -r Gullhaven -r 'Crow Pass'"
    expect run_command("{command} --imperial").stdout == """
      The Sundered Coast, seed 20

      3 Thaw 1492 (day 48)
        Gullhaven     48°F  overcast 100%  heavy rain 0.86 in  wind SW 32 mph
        Crow Pass     20°F  cloudy    63%  dry                 breeze S 11 mph

      4 Thaw 1492 (day 49)
        Gullhaven     40°F  overcast 100%  heavy rain 1.01 in  wind W 20 mph
        Crow Pass     25°F  overcast 100%  snow 2.5 in         wind S 29 mph

      5 Thaw 1492 (day 50)
        Gullhaven     37°F  overcast 100%  rain 0.50 in        wind NW 24 mph
        Crow Pass     13°F  overcast 100%  heavy snow 8.5 in   breeze SW 11 mph

      """
    expect run_command(command).stdout == """
      The Sundered Coast, seed 20

      3 Thaw 1492 (day 48)
        Gullhaven    8.7°C  overcast 100%  heavy rain 21.8 mm  wind SW 52 km/h
        Crow Pass   -6.6°C  cloudy    63%  dry                 breeze S 18 km/h

      4 Thaw 1492 (day 49)
        Gullhaven    4.5°C  overcast 100%  heavy rain 25.7 mm  wind W 32 km/h
        Crow Pass   -4.1°C  overcast 100%  snow 6.4 cm         wind S 46 km/h

      5 Thaw 1492 (day 50)
        Gullhaven    3.0°C  overcast 100%  rain 12.6 mm        wind NW 38 km/h
        Crow Pass  -10.6°C  overcast 100%  heavy snow 21.7 cm  breeze SW 18 km/h

      """
  })
}

test "--imperial converts a party's weather, but not its distance to go" with scenarios {
  with_tool(() => {
    command = "c.json -j Company -r 'Crow Pass' --imperial"
    expect run_command(command).stdout == """
      The Sundered Coast, seed 20

      3 Thaw 1492 (day 48)
        Company       48°F  overcast 100%  heavy rain 0.86 in  wind SW 32 mph
          Gullhaven to Elder Vale, 171.2 to go, half pace
        Crow Pass     20°F  cloudy    63%  dry                 breeze S 11 mph

      4 Thaw 1492 (day 49)
        Company       40°F  overcast 100%  heavy rain 1.02 in  breeze W 17 mph
          Gullhaven to Elder Vale, 147.2 to go, half pace
        Crow Pass     25°F  overcast 100%  snow 2.5 in         wind S 29 mph

      5 Thaw 1492 (day 50)
        Company       35°F  overcast 100%  rain 0.56 in        wind NW 21 mph
          Gullhaven to Elder Vale, 123.2 to go
        Crow Pass     13°F  overcast 100%  heavy snow 8.5 in   breeze SW 11 mph

      6 Thaw 1492 (day 51)
        Company       33°F  overcast 100%  rain 0.11 in        breeze NW 16 mph
          Gullhaven to Elder Vale, 75.2 to go
        Crow Pass      6°F  overcast 100%  snow 4.5 in         breeze NW 13 mph

      7 Thaw 1492 (day 52)
        Company       38°F  cloudy    72%  dry                 breeze W 9 mph
          Gullhaven to Elder Vale, 27.2 to go
        Crow Pass      9°F  overcast  89%  light snow 0.3 in   breeze NW 12 mph

      8 Thaw 1492 (day 53)
        Company       46°F  overcast  89%  drizzle 0.02 in     breeze SW 13 mph
          resting at Elder Vale
        Crow Pass     21°F  cloudy    84%  light snow 0.1 in   breeze SW 13 mph

      9 Thaw 1492 (day 54)
        Company       47°F  overcast 100%  rain 0.20 in        breeze SW 7 mph
          Elder Vale to Crow Pass, 92.2 to go
        Crow Pass     22°F  overcast 100%  snow 2.0 in         breeze SW 9 mph

      10 Thaw 1492 (day 55)
        Company       42°F  overcast 100%  rain 0.32 in        breeze SW 11 mph
          Elder Vale to Crow Pass, 62.2 to go
        Crow Pass     27°F  overcast 100%  snow 2.4 in         breeze S 12 mph

      11 Thaw 1492 (day 56)
        Company       29°F  overcast 100%  snow 3.7 in         breeze NW 11 mph
          Elder Vale to Crow Pass, 32.2 to go
        Crow Pass     22°F  overcast 100%  snow 4.5 in         breeze W 9 mph

      12 Thaw 1492 (day 57)
        Company       20°F  overcast  95%  light snow 0.7 in   breeze NW 7 mph
          Elder Vale to Crow Pass, 2.2 to go
        Crow Pass     19°F  overcast  95%  light snow 0.7 in   breeze NW 8 mph

      13 Thaw 1492 (day 58)
        Company       17°F  overcast  90%  light snow 0.3 in   breeze NW 8 mph
          arrived at Crow Pass
        Crow Pass     17°F  overcast  90%  light snow 0.3 in   breeze NW 8 mph

      """
  })
}

test "half a degree Fahrenheit goes upward, even below zero" with scenarios {
  with_tool(() => {
    command = "c.json --from 2162 -n 1 -r 'Glass Waste' -r 'Crow Pass' --imperial"
    expect run_command(command).stdout == """
      The Sundered Coast, seed 20

      41 Frostfall 1497 (day 2162)
        Glass Waste     55°F  clear      6%  dry                 breeze E 2 mph
        Crow Pass       -8°F  cloudy    55%  dry                 wind NW 21 mph

      """
  })
}

test "0°F has no minus sign, and calm has no figure" with scenarios {
  with_tool(() => {
    command = "c.json --from 3584 -n 1 -r 'Crow Pass' -r 'The Rime' --imperial"
    expect run_command(command).stdout == """
      The Sundered Coast, seed 20

      19 Frostfall 1501 (day 3584)
        Crow Pass      0°F  overcast 100%  heavy snow 6.9 in   wind N 29 mph
        The Rime     -14°F  clear     19%  dry                 calm

      """
  })
}

test "snow just below freezing is at 31°F, and a dry day as cold is at 32°F" with scenarios {
  with_tool(() => {
    snowy = "--from 94 -r Gullhaven"
    expect only_row(snowy) == "Gullhaven -0.2°C overcast 100% snow 9.5 cm wind N 47 km/h"
    expect run_command("c.json -n 1 {snowy} --imperial").stdout == """
      The Sundered Coast, seed 20

      4 Seedtime 1492 (day 94)
        Gullhaven     31°F  overcast 100%  snow 3.7 in         wind N 29 mph

      """

    dry = "--from 10 -r Gullhaven"
    expect only_row(dry) == "Gullhaven -0.2°C cloudy 63% dry breeze NE 5 km/h"
    expect run_command("c.json -n 1 {dry} --imperial").stdout == """
      The Sundered Coast, seed 20

      10 Deepwinter 1492 (day 10)
        Gullhaven     32°F  cloudy    63%  dry                 breeze NE 3 mph

      """
  })
}

test "whatever falls shows as more than 0 inches" with scenarios {
  with_tool(() => {
    command = "c.json --from 33 -n 1 -r Gullhaven -r 'The Rime' --imperial"
    expect run_command(command).stdout == """
      The Sundered Coast, seed 20

      33 Deepwinter 1492 (day 33)
        Gullhaven     41°F  cloudy    84%  drizzle 0.01 in     wind W 19 mph
        The Rime      -7°F  overcast  87%  light snow 0.1 in   breeze NE 9 mph

      """
  })
}

test "the words go by the metric figures" with scenarios {
  with_tool(() => {
    command = "c.json --from 78582 -n 1 -r 'Elder Vale' -r 'Fever Isles' --imperial"
    expect run_command(command).stdout == """
      The Sundered Coast, seed 20

      19 Harvest 1709 (day 78582)
        Elder Vale      58°F  overcast 100%  rain 0.59 in        breeze W 9 mph
        Fever Isles     79°F  overcast 100%  heavy rain 0.59 in  breeze SE 4 mph

      """
  })
}

test "the widest imperial figures keep to their columns" with scenarios {
  with_tool(() => {
    write_file("far.json", far_ends)
    command = "far.json --from 1342 -n 1 --imperial"
    expect run_command(command).stdout == """
      Far Ends, seed 3

      2 Bright 34 (day 1342)
        Sky Peak   -154°F  overcast 100%  heavy snow 42.8 in  storm SW 58 mph
        Pit         197°F  overcast 100%  heavy rain 2.50 in  gale SW 39 mph
        Cap        -212°F  overcast 100%  snow 2.5 in         gale SW 47 mph

      """
  })
}

test "the help lists --imperial" with scenarios {
  with_tool(() => {
    expect run_command("--help").stdout.contains("\n  --imperial  ")
  })
}

test "--imperial changes no error" with scenarios {
  with_tool(() => {
    command = each(
      "none.json",
      "bad.json",
      "c.json -r Oz",
      "c.json -j Oz",
      "c.json -n 0",
      "c.json --to 9 -n 3",
      "c.json --from 50 --to 49",
      "c.json -j Company --from 59",
    )
    metric = run_command(command)
    expect metric.exit_code == 2 and run_command("{command} --imperial") == metric
  })
}
