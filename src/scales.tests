test cloud_word {
  0   => "clear"
  19  => "clear"
  20  => "fair"
  49  => "fair"
  50  => "cloudy"
  84  => "cloudy"
  85  => "overcast"
  100 => "overcast"
}
