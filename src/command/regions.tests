// The regions that the command shows.
import server/scenarios { run_command, write_file }
import ../main { refused, with_tool }

const steep_country: [u8] = embed "../pinned/steep-country.json"

test "a campaign with a journey shows every region without --journey" with scenarios {
  with_tool(() => {
    command = "c.json --from 50 -n 1"
    expect run_command(command).stdout == """
      The Sundered Coast, seed 20

      5 Thaw 1492 (day 50)
        Gullhaven      3.0°C  overcast 100%  rain 12.6 mm        wind NW 38 km/h
        Elder Vale    -0.3°C  overcast 100%  heavy snow 16.8 cm  breeze NW 18 km/h
        Crow Pass    -10.6°C  overcast 100%  heavy snow 21.7 cm  breeze SW 18 km/h
        Wolfpine     -19.8°C  overcast 100%  snow 2.8 cm         breeze NW 14 km/h
        The Rime     -26.9°C  cloudy    59%  dry                 breeze W 9 km/h
        Port Amber    14.0°C  overcast 100%  rain 4.8 mm         wind W 32 km/h
        Glass Waste   17.2°C  clear      0%  dry                 breeze SW 8 km/h
        Fever Isles   26.2°C  overcast 100%  rain 8.5 mm         wind SW 41 km/h

      """
  })
}

test "one region on one date" with scenarios {
  with_tool(() => {
    expect run_command("c.json --from '5 Thaw 1492' -n 1 -r 'elder vale'").stdout == """
      The Sundered Coast, seed 20

      5 Thaw 1492 (day 50)
        Elder Vale   -0.3°C  overcast 100%  heavy snow 16.8 cm  breeze NW 18 km/h

      """
  })
}

test "regions are shown once each, in the order asked, on days before the first too"
    with scenarios {
  with_tool(() => {
    command = "c.json --from -1 --to '1 deepwinter 1492' -r 'the rime' -r Gullhaven -r 'The Rime'"
    expect run_command(command).stdout == """
      The Sundered Coast, seed 20

      44 Frostfall 1491 (day -1)
        The Rime   -25.4°C  fair      31%  dry                 breeze SW 17 km/h
        Gullhaven    5.8°C  overcast 100%  rain 3.5 mm         breeze W 25 km/h

      45 Frostfall 1491 (day 0)
        The Rime   -27.7°C  fair      46%  dry                 breeze SW 11 km/h
        Gullhaven    5.3°C  cloudy    82%  dry                 breeze W 18 km/h

      1 Deepwinter 1492 (day 1)
        The Rime   -25.8°C  cloudy    67%  dry                 breeze S 23 km/h
        Gullhaven    7.4°C  overcast 100%  rain 2.9 mm         wind SW 43 km/h

      """
  })
}

test "the limit evens out a peak and its valley, with no warning" with scenarios {
  with_tool(() => {
    write_file("steep.json", steep_country)
    result = run_command("steep.json --from 200 -n 2")
    expect result.exit_code == 0 and result.stderr == ""
    expect result.stdout == """
      Steep Country, seed 20

      19 Highsun 1492 (day 200)
        Peak      2.2°C  overcast  85%  drizzle 0.2 mm      breeze NW 27 km/h
        Valley    2.9°C  cloudy    68%  dry                 breeze NW 13 km/h

      20 Highsun 1492 (day 201)
        Peak      3.7°C  cloudy    58%  dry                 breeze N 6 km/h
        Valley    4.4°C  fair      42%  dry                 breeze N 3 km/h

      """
  })
}

test "a region that doesn't exist is refused" with scenarios {
  with_tool(() => {
    expect run_command("c.json -r Oz") == refused(
      "no region is named Oz. The campaign has Gullhaven, Elder Vale, Crow Pass, Wolfpine, "
        + "The Rime, Port Amber, Glass Waste, Fever Isles"
    )
  })
}
