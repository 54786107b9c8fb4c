{
  "name": "Narrow Sea",
  "seed": 0,
  "max_degrees_per_unit": 0.3,
  "calendar": {"months": [{"name": "Dark", "days": 180}, {"name": "Bright", "days": 180}]},
  "regions": [
    {"name": "Skerry", "x": 0, "y": 0, "coast": 1, "band": "subarctic"},
    {"name": "Ness", "x": 70, "y": -31.5, "coast": 1, "band": "temperate"},
    {"name": "Light", "x": 75, "y": -40, "coast": 1, "band": "temperate"},
    {"name": "Quay", "x": 160, "y": -120, "coast": 0.8, "band": "mediterranean"},
    {"name": "Dunes", "x": 190, "y": -160, "elevation": 600, "band": "arid"}
  ],
  "journeys": [
    {"name": "Other", "start": "1", "stops": [
      {"region": "Quay", "pace": 5},
      {"region": "Dunes"}]},
    {"name": "Gull", "start": "88", "stops": [
      {"region": "skerry", "pace": 60.5, "rest": 1},
      {"region": "Ness"},
      {"region": "Light"},
      {"region": "Quay", "pace": 25},
      {"region": "Dunes"}]}
  ]
}
