{
  "name": "Odd Isle",
  "seed": 11,
  "max_degrees_per_unit": 0.1,
  "calendar": {"months": [{"name": "Dark", "days": 180}, {"name": "Bright", "days": 180}]},
  "regions": [
    {"name": "Floe", "x": 0, "y": 0, "band": "polar"},
    {"name": "Palms", "x": 100, "y": 0, "band": "tropical", "coast": 1},
    {"name": "Horn", "x": 50, "y": 6, "band": "subarctic", "elevation": 2500}
  ],
  "journeys": [
    {"name": "Sledge", "start": "0", "stops": [
      {"region": "Floe", "pace": 25.5},
      {"region": "Palms"}]}
  ]
}
