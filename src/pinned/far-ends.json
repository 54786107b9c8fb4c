{
  "name": "Far Ends",
  "seed": 3,
  "max_degrees_per_unit": 100,
  "calendar": {"months": [{"name": "Dark", "days": 20}, {"name": "Bright", "days": 20}]},
  "regions": [
    {"name": "Sky Peak", "x": 0, "y": 0, "band": "tropical", "elevation": 20000, "coast": 1},
    {"name": "Pit", "x": 10, "y": 0, "band": "tropical", "elevation": -10000, "coast": 1},
    {"name": "Cap", "x": 20, "y": 0, "band": "polar", "elevation": 20000}
  ]
}
