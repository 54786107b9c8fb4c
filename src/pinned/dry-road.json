{
  "name": "Dry Road",
  "seed": 20,
  "max_degrees_per_unit": 0.15,
  "calendar": {"first_year": 1492, "months": [
    {"name": "Deepwinter", "days": 45}, {"name": "Thaw", "days": 45},
    {"name": "Seedtime", "days": 45}, {"name": "Longlight", "days": 45},
    {"name": "Lantern Feast", "days": 1}, {"name": "Highsun", "days": 45},
    {"name": "Harvest", "days": 45}, {"name": "Leaffall", "days": 45},
    {"name": "Frostfall", "days": 45}]},
  "regions": [
    {"name": "West", "x": 0, "y": 0, "band": "arid"},
    {"name": "Oasis", "x": 100, "y": 0, "band": "tropical"},
    {"name": "East", "x": 200, "y": 0, "band": "arid"}
  ],
  "journeys": [
    {"name": "Caravan", "start": "187", "stops": [
      {"region": "West", "pace": 100},
      {"region": "East"}]}
  ]
}
