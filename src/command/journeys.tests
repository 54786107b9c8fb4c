// Following a party with --journey. The days that are shown of it are in days.tests.
import server/scenarios { run_command, write_file }
import ../main { refused, with_tool }
import ../sample

const dry_road: [u8] = embed "../pinned/dry-road.json"
const narrow_sea: [u8] = embed "../pinned/narrow-sea.json"
const odd_isle: [u8] = embed "../pinned/odd-isle.json"

fn without_journeys() -> List<u8> { concat([sample.source.cut_bytes(",\n  \"journeys").0, "}"]) }

test "a journey is shown from its start to its arrival" with scenarios {
  with_tool(() => {
    expect run_command("c.json --journey Company").stdout == """
      The Sundered Coast, seed 20

      3 Thaw 1492 (day 48)
        Company    8.7°C  overcast 100%  heavy rain 21.8 mm  wind SW 52 km/h
          Gullhaven to Elder Vale, 171.2 to go, half pace

      4 Thaw 1492 (day 49)
        Company    4.3°C  overcast 100%  heavy rain 25.8 mm  breeze W 27 km/h
          Gullhaven to Elder Vale, 147.2 to go, half pace

      5 Thaw 1492 (day 50)
        Company    1.8°C  overcast 100%  rain 14.2 mm        wind NW 33 km/h
          Gullhaven to Elder Vale, 123.2 to go

      6 Thaw 1492 (day 51)
        Company    0.4°C  overcast 100%  rain 2.7 mm         breeze NW 25 km/h
          Gullhaven to Elder Vale, 75.2 to go

      7 Thaw 1492 (day 52)
        Company    3.4°C  cloudy    72%  dry                 breeze W 15 km/h
          Gullhaven to Elder Vale, 27.2 to go

      8 Thaw 1492 (day 53)
        Company    7.7°C  overcast  89%  drizzle 0.6 mm      breeze SW 21 km/h
          resting at Elder Vale

      9 Thaw 1492 (day 54)
        Company    8.1°C  overcast 100%  rain 5.0 mm         breeze SW 11 km/h
          Elder Vale to Crow Pass, 92.2 to go

      10 Thaw 1492 (day 55)
        Company    5.8°C  overcast 100%  rain 8.2 mm         breeze SW 17 km/h
          Elder Vale to Crow Pass, 62.2 to go

      11 Thaw 1492 (day 56)
        Company   -1.9°C  overcast 100%  snow 9.5 cm         breeze NW 18 km/h
          Elder Vale to Crow Pass, 32.2 to go

      12 Thaw 1492 (day 57)
        Company   -6.7°C  overcast  95%  light snow 1.8 cm   breeze NW 12 km/h
          Elder Vale to Crow Pass, 2.2 to go

      13 Thaw 1492 (day 58)
        Company   -8.6°C  overcast  90%  light snow 0.8 cm   breeze NW 13 km/h
          arrived at Crow Pass

      """
  })
}

test "named regions follow the party, in the same columns" with scenarios {
  with_tool(() => {
    command = "c.json -j COMPANY --from '8 Thaw 1492' -n 30 -r 'Crow Pass' -r 'Elder Vale'"
    expect run_command(command).stdout == """
      The Sundered Coast, seed 20

      8 Thaw 1492 (day 53)
        Company       7.7°C  overcast  89%  drizzle 0.6 mm      breeze SW 21 km/h
          resting at Elder Vale
        Crow Pass    -6.1°C  cloudy    84%  light snow 0.1 cm   breeze SW 21 km/h
        Elder Vale    7.7°C  overcast  89%  drizzle 0.6 mm      breeze SW 21 km/h

      9 Thaw 1492 (day 54)
        Company       8.1°C  overcast 100%  rain 5.0 mm         breeze SW 11 km/h
          Elder Vale to Crow Pass, 92.2 to go
        Crow Pass    -5.4°C  overcast 100%  snow 5.0 cm         breeze SW 14 km/h
        Elder Vale    8.1°C  overcast 100%  rain 5.0 mm         breeze SW 11 km/h

      10 Thaw 1492 (day 55)
        Company       5.8°C  overcast 100%  rain 8.2 mm         breeze SW 17 km/h
          Elder Vale to Crow Pass, 62.2 to go
        Crow Pass    -2.6°C  overcast 100%  snow 6.2 cm         breeze S 19 km/h
        Elder Vale    9.4°C  overcast 100%  rain 9.0 mm         breeze SW 14 km/h

      11 Thaw 1492 (day 56)
        Company      -1.9°C  overcast 100%  snow 9.5 cm         breeze NW 18 km/h
          Elder Vale to Crow Pass, 32.2 to go
        Crow Pass    -5.4°C  overcast 100%  snow 11.4 cm        breeze W 14 km/h
        Elder Vale    5.2°C  overcast 100%  rain 5.4 mm         breeze NW 18 km/h

      12 Thaw 1492 (day 57)
        Company      -6.7°C  overcast  95%  light snow 1.8 cm   breeze NW 12 km/h
          Elder Vale to Crow Pass, 2.2 to go
        Crow Pass    -7.0°C  overcast  95%  light snow 1.8 cm   breeze NW 13 km/h
        Elder Vale    5.2°C  overcast  90%  drizzle 0.7 mm      breeze NW 10 km/h

      13 Thaw 1492 (day 58)
        Company      -8.6°C  overcast  90%  light snow 0.8 cm   breeze NW 13 km/h
          arrived at Crow Pass
        Crow Pass    -8.6°C  overcast  90%  light snow 0.8 cm   breeze NW 13 km/h
        Elder Vale    1.8°C  cloudy    76%  dry                 breeze NW 13 km/h

      """
  })
}

test "a party passes plain stops, and is slowed by the gales of the chosen seed" with scenarios {
  with_tool(() => {
    write_file("sea.json", narrow_sea)
    command = "sea.json -j Gull --seed 20 --from 80"
    expect run_command(command).stdout == """
      Narrow Sea, seed 20

      88 Dark 1 (day 88)
        Gull   -4.8°C  fair      47%  dry                 breeze SW 28 km/h
          resting at Skerry

      89 Dark 1 (day 89)
        Gull  -10.2°C  cloudy    84%  dry                 wind W 35 km/h
          Skerry to Ness, 76.8 to go

      90 Dark 1 (day 90)
        Gull   -1.1°C  cloudy    81%  dry                 breeze W 21 km/h
          Skerry to Ness, 16.3 to go

      91 Dark 1 (day 91)
        Gull    5.2°C  cloudy    80%  dry                 breeze SW 21 km/h
          Light to Quay, 82.5 to go

      92 Dark 1 (day 92)
        Gull    9.9°C  overcast  86%  drizzle 0.3 mm      wind SW 34 km/h
          Light to Quay, 22.0 to go

      93 Dark 1 (day 93)
        Gull   12.1°C  overcast 100%  rain 13.2 mm        gale SW 63 km/h
          Quay to Dunes, 50.0 to go, half pace

      94 Dark 1 (day 94)
        Gull    7.5°C  overcast 100%  heavy rain 19.9 mm  breeze W 27 km/h
          Quay to Dunes, 37.5 to go, half pace

      95 Dark 1 (day 95)
        Gull    1.9°C  overcast 100%  rain 5.2 mm         wind N 46 km/h
          Quay to Dunes, 25.0 to go

      96 Dark 1 (day 96)
        Gull   -3.5°C  clear      9%  dry                 wind N 30 km/h
          arrived at Dunes

      """
  })
}

test "a party keeps within the limit of a region that's off its road" with scenarios {
  with_tool(() => {
    write_file("isle.json", odd_isle)
    command = "isle.json -j Sledge -r Floe -r Horn -r Palms"
    expect run_command(command).stdout == """
      Odd Isle, seed 11

      180 Bright 0 (day 0)
        Sledge    5.2°C  fair      49%  dry                 breeze SW 9 km/h
          Floe to Palms, 100.0 to go
        Floe      5.2°C  fair      49%  dry                 breeze SW 9 km/h
        Horn      6.0°C  cloudy    68%  dry                 breeze W 15 km/h
        Palms    11.0°C  cloudy    76%  dry                 breeze W 12 km/h

      1 Dark 1 (day 1)
        Sledge    4.2°C  cloudy    80%  dry                 breeze SW 17 km/h
          Floe to Palms, 74.5 to go
        Floe      5.8°C  cloudy    78%  dry                 breeze SW 15 km/h
        Horn      6.7°C  overcast  88%  drizzle 0.3 mm      breeze SW 24 km/h
        Palms    11.7°C  overcast  90%  drizzle 1.6 mm      breeze SW 20 km/h

      2 Dark 1 (day 2)
        Sledge    4.9°C  overcast 100%  rain 12.4 mm        breeze SW 18 km/h
          Floe to Palms, 49.0 to go
        Floe      2.0°C  overcast 100%  drizzle 1.6 mm      breeze W 12 km/h
        Horn      4.2°C  overcast 100%  rain 8.9 mm         breeze SW 24 km/h
        Palms     9.2°C  overcast 100%  heavy rain 27.7 mm  breeze SW 27 km/h

      3 Dark 1 (day 3)
        Sledge    1.8°C  overcast 100%  heavy rain 22.9 mm  breeze NW 19 km/h
          Floe to Palms, 23.5 to go, half pace
        Floe     -2.8°C  overcast 100%  light snow 0.7 cm   breeze N 14 km/h
        Horn     -1.0°C  overcast 100%  snow 8.4 cm         breeze NW 22 km/h
        Palms     4.0°C  overcast 100%  heavy rain 37.0 mm  breeze NW 22 km/h

      4 Dark 1 (day 4)
        Sledge   -0.9°C  overcast 100%  snow 8.8 cm         breeze N 28 km/h
          Floe to Palms, 10.7 to go
        Floe     -6.0°C  cloudy    53%  dry                 breeze NW 15 km/h
        Horn     -4.9°C  overcast  91%  light snow 0.6 cm   wind N 30 km/h
        Palms     0.1°C  overcast 100%  rain 13.4 mm        wind N 30 km/h

      5 Dark 1 (day 5)
        Sledge    1.0°C  cloudy    63%  dry                 breeze NW 15 km/h
          arrived at Palms
        Floe     -4.1°C  fair      24%  dry                 breeze W 3 km/h
        Horn     -4.0°C  fair      48%  dry                 breeze NW 10 km/h
        Palms     1.0°C  cloudy    63%  dry                 breeze NW 15 km/h

      """
  })
}

test "a party doesn't take on the climate of a region that it crosses without a stop"
    with scenarios {
  with_tool(() => {
    write_file("road.json", dry_road)
    expect run_command("road.json -j Caravan -r Oasis").stdout == """
      Dry Road, seed 20

      6 Highsun 1492 (day 187)
        Caravan   40.1°C  fair      21%  dry                 breeze S 20 km/h
          West to East, 200.0 to go
        Oasis     29.8°C  cloudy    78%  dry                 breeze SW 10 km/h

      7 Highsun 1492 (day 188)
        Caravan   30.5°C  fair      41%  dry                 breeze S 21 km/h
          West to East, 100.0 to go
        Oasis     30.5°C  overcast 100%  heavy rain 29.9 mm  breeze S 21 km/h

      8 Highsun 1492 (day 189)
        Caravan   38.9°C  cloudy    51%  dry                 breeze S 13 km/h
          arrived at East
        Oasis     29.0°C  overcast 100%  heavy rain 42.8 mm  breeze N 4 km/h

      """
  })
}

test "a journey that isn't shown changes nothing" with scenarios {
  with_tool(() => {
    write_file("plain.json", without_journeys())
    expect run_command("c.json --from 45 -n 20") == run_command("plain.json --from 45 -n 20")
  })
}

test "a journey that doesn't exist is refused" with scenarios {
  with_tool(() => {
    expect run_command("c.json -j Oz")
      == refused("no journey is named Oz. The campaign has Company")
    write_file("plain.json", without_journeys())
    expect run_command("plain.json -j Oz")
      == refused("no journey is named Oz. The campaign has none")
  })
}

test "a journey to an unknown region refuses the campaign" with scenarios {
  with_tool(() => {
    write_file("isle.json", odd_isle.replace(`"region": "Palms"`, `"region": "Atlantis"`))
    expect run_command("isle.json")
      == refused("isle.json: journey Sledge: no region is named Atlantis")
  })
}

test "a journey that's too long is refused, even for its first day" with scenarios {
  with_tool(() => {
    write_file("isle.json", odd_isle.replace(`"pace": 25.5`, `"pace": 1000, "rest": 9999`))
    expect run_command("isle.json -j Sledge -n 1")
      == refused("journey Sledge hasn't arrived by its 10,000th day")
  })
}

test "a journey that never arrives is refused for any days, but only when it's shown"
    with scenarios {
  with_tool(() => {
    write_file("late.json", sample.source.replace("3 Thaw 1492", "999999999"))
    expect run_command("late.json -j Company -n 1")
      == refused("journey Company hasn't arrived by the last day number, 1,000,000,000")
    expect run_command("late.json") == run_command("c.json")
  })
}
