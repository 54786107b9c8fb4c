import ./sample { sundered_coast }

test fahrenheit {
  8.7   => 48
  0     => 32
  100   => 212
  -40   => -40
  12.4  => 54
  12.5  => 55
  -22.5 => -8
  -22.6 => -9
  -17.5 => 1
  -17.6 => 0
  -18   => 0
  -18.1 => -1
  -0.2  => 32
  -0.3  => 31
}

test rain {
  0.1  => 0.01
  0.3  => 0.01
  0.4  => 0.02
  14.9 => 0.59
  15   => 0.59
  21.8 => 0.86
  25.4 => 1
}

test snow {
  0.1  => 0.1
  0.3  => 0.1
  0.4  => 0.2
  6.4  => 2.5
  25.4 => 10
}

test miles_an_hour {
  2      => 1
  52     => 32
  62     => 39
  12_573 => 7813  // This is exactly 7,812.5.
}

test "only snow that would show at 32 °F is moved from the nearest degree" {
  world = sundered_coast()
  var moved = Set<Celsius>()
  for day in 1..=3610 {
    for here in weather.of_day(world, day) {
      if here.precipitation is :snow(_) { expect temperature(here) < 32 }
      if temperature(here) != fahrenheit(here.temperature) {
        expect here.precipitation is :snow(_) and temperature(here) == 31
        moved.add(here.temperature)
      }
    }
  }

  expect moved.keys().sorted() == [-0.2, -0.1]
}
