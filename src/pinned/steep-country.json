{
  "name": "Steep Country",
  "seed": 20,
  "max_degrees_per_unit": 0.15,
  "calendar": {"first_year": 1492, "months": [
    {"name": "Deepwinter", "days": 45}, {"name": "Thaw", "days": 45},
    {"name": "Seedtime", "days": 45}, {"name": "Longlight", "days": 45},
    {"name": "Lantern Feast", "days": 1}, {"name": "Highsun", "days": 45},
    {"name": "Harvest", "days": 45}, {"name": "Leaffall", "days": 45},
    {"name": "Frostfall", "days": 45}]},
  "regions": [
    {"name": "Peak", "x": 5, "y": 0, "band": "temperate", "elevation": 4000},
    {"name": "Valley", "x": 0, "y": 0, "band": "temperate"}
  ]
}
