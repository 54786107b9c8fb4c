Patchwork, seed 18446744073709551615

5 Ice -1 (day -1)
  Floe       -16.7°C  cloudy    61%  dry                 breeze NE 20 km/h
  Taïga      -12.1°C  cloudy    78%  dry                 breeze E 16 km/h
  高山       -12.0°C  fair      24%  dry                 breeze S 11 km/h
  Olive Bay    3.0°C  cloudy    64%  dry                 breeze SE 21 km/h
  Salt Sink   20.0°C  cloudy    54%  dry                 breeze E 11 km/h
  Canopy      18.3°C  cloudy    51%  dry                 breeze E 20 km/h

6 Ice -1 (day 0)
  Floe       -13.5°C  fair      27%  dry                 breeze E 15 km/h
  Taïga        0.4°C  fair      41%  dry                 breeze NE 7 km/h
  高山        -4.3°C  fair      30%  dry                 breeze N 11 km/h
  Olive Bay   10.7°C  clear      0%  dry                 breeze S 10 km/h
  Salt Sink   25.3°C  fair      25%  dry                 breeze SE 3 km/h
  Canopy      20.4°C  fair      24%  dry                 breeze NE 23 km/h

1 Été 0 (day 1)
  Floe        -2.7°C  clear     17%  dry                 breeze N 13 km/h
  Taïga        8.0°C  fair      29%  dry                 breeze E 5 km/h
  高山         2.1°C  cloudy    75%  dry                 breeze N 17 km/h
  Olive Bay   17.1°C  clear      0%  dry                 breeze N 7 km/h
  Salt Sink   32.6°C  cloudy    53%  dry                 breeze NW 11 km/h
  Canopy      21.6°C  cloudy    74%  dry                 breeze NE 23 km/h

2 Été 0 (day 2)
  Floe        -1.4°C  fair      37%  dry                 breeze NE 10 km/h
  Taïga       17.5°C  fair      27%  dry                 breeze N 7 km/h
  高山         4.7°C  cloudy    68%  dry                 breeze NE 21 km/h
  Olive Bay   19.7°C  clear     14%  dry                 breeze N 11 km/h
  Salt Sink   32.2°C  fair      46%  dry                 breeze SE 12 km/h
  Canopy      22.8°C  overcast  97%  rain 4.5 mm         breeze NW 12 km/h

3 Été 0 (day 3)
  Floe         1.6°C  cloudy    55%  dry                 breeze N 12 km/h
  Taïga       17.5°C  fair      35%  dry                 breeze N 5 km/h
  高山         7.0°C  fair      49%  dry                 breeze NE 14 km/h
  Olive Bay   22.0°C  clear      5%  dry                 breeze NE 16 km/h
  Salt Sink   34.2°C  clear      0%  dry                 breeze E 8 km/h
  Canopy      22.5°C  overcast 100%  heavy rain 31.4 mm  breeze NW 3 km/h

4 Été 0 (day 4)
  Floe        -3.9°C  cloudy    59%  dry                 breeze E 12 km/h
  Taïga       14.1°C  cloudy    53%  dry                 breeze N 9 km/h
  高山         6.9°C  cloudy    57%  dry                 breeze NE 14 km/h
  Olive Bay   21.9°C  clear      1%  dry                 breeze NE 11 km/h
  Salt Sink   34.8°C  clear      2%  dry                 breeze N 12 km/h
  Canopy      22.0°C  overcast 100%  heavy rain 24.4 mm  breeze SW 2 km/h

1 Feast of 3 Kings 0 (day 5)
  Floe        -8.2°C  fair      31%  dry                 breeze E 10 km/h
  Taïga        1.9°C  cloudy    51%  dry                 breeze E 6 km/h
  高山         2.9°C  cloudy    56%  dry                 breeze NE 28 km/h
  Olive Bay   17.9°C  clear     18%  dry                 breeze NE 13 km/h
  Salt Sink   26.9°C  cloudy    53%  dry                 breeze E 2 km/h
  Canopy      20.9°C  cloudy    84%  drizzle 0.2 mm      breeze E 12 km/h

1 Ice 0 (day 6)
  Floe       -12.0°C  fair      31%  dry                 breeze N 14 km/h
  Taïga       -9.5°C  fair      47%  dry                 breeze E 5 km/h
  高山        -3.0°C  clear     11%  dry                 breeze E 18 km/h
  Olive Bay   12.0°C  fair      24%  dry                 breeze E 22 km/h
  Salt Sink   17.4°C  clear     12%  dry                 breeze S 14 km/h
  Canopy      20.1°C  cloudy    71%  dry                 breeze SE 6 km/h

2 Ice 0 (day 7)
  Floe       -20.9°C  fair      40%  dry                 breeze NE 11 km/h
  Taïga      -19.2°C  fair      31%  dry                 breeze NE 12 km/h
  高山        -4.8°C  fair      27%  dry                 breeze N 26 km/h
  Olive Bay   10.2°C  clear      0%  dry                 breeze NE 12 km/h
  Salt Sink   15.9°C  clear      0%  dry                 breeze W 2 km/h
  Canopy      18.5°C  fair      22%  dry                 breeze SE 18 km/h

3 Ice 0 (day 8)
  Floe       -25.0°C  fair      27%  dry                 breeze E 7 km/h
  Taïga      -21.1°C  fair      48%  dry                 breeze N 15 km/h
  高山        -8.4°C  cloudy    73%  dry                 breeze N 11 km/h
  Olive Bay    6.6°C  clear     18%  dry                 breeze N 20 km/h
  Salt Sink   17.4°C  fair      42%  dry                 breeze N 24 km/h
  Canopy      20.0°C  clear      0%  dry                 breeze N 5 km/h

4 Ice 0 (day 9)
  Floe       -19.5°C  cloudy    71%  dry                 wind NW 36 km/h
  Taïga      -25.0°C  cloudy    72%  dry                 breeze NE 5 km/h
  高山       -11.3°C  overcast  98%  snow 2.7 cm         breeze NE 19 km/h
  Olive Bay    3.7°C  cloudy    75%  dry                 breeze N 17 km/h
  Salt Sink   13.9°C  overcast  92%  drizzle 0.6 mm      breeze NE 20 km/h
  Canopy      20.9°C  clear      9%  dry                 breeze NW 15 km/h
