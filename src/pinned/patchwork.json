{
  "name": "Patchwork",
  "seed": 18446744073709551615,
  "max_degrees_per_unit": 0.2,
  "fronts": { "width": 350, "days_apart": 4.5, "from": "northeast" },
  "calendar": {
    "first_year": 0,
    "months": [
      { "name": "Été", "days": 4 },
      { "name": "Feast of 3 Kings", "days": 1 },
      { "name": "Ice", "days": 6 }
    ]
  },
  "coldest_month": "Ice",
  "regions": [
    { "name": "Floe", "x": -40.5, "y": 310, "coast": 1, "band": "polar" },
    { "name": "Taïga", "x": 120, "y": 260.125, "elevation": 700, "band": "subarctic" },
    { "name": "高山", "x": 0, "y": 0, "elevation": 3400, "band": "temperate" },
    { "name": "Olive Bay", "x": -60, "y": -45, "coast": 0.7, "band": "mediterranean" },
    { "name": "Salt Sink", "x": 300, "y": -200, "elevation": -400, "band": "arid" },
    { "name": "Canopy", "x": -900, "y": -700, "elevation": 900, "coast": 0.3, "band": "tropical" }
  ]
}
