{
  "name": "The Sundered Coast",
  "seed": 20,
  "max_degrees_per_unit": 0.15,
  "fronts": { "width": 1000, "days_apart": 6, "from": "west" },
  "calendar": {
    "first_year": 1492,
    "months": [
      { "name": "Deepwinter", "days": 45 },
      { "name": "Thaw", "days": 45 },
      { "name": "Seedtime", "days": 45 },
      { "name": "Longlight", "days": 45 },
      { "name": "Lantern Feast", "days": 1 },
      { "name": "Highsun", "days": 45 },
      { "name": "Harvest", "days": 45 },
      { "name": "Leaffall", "days": 45 },
      { "name": "Frostfall", "days": 45 }
    ]
  },
  "coldest_month": "Deepwinter",
  "regions": [
    { "name": "Gullhaven", "x": 0, "y": 0, "elevation": 5, "coast": 1, "band": "temperate" },
    { "name": "Elder Vale", "x": 170, "y": 20, "elevation": 250, "coast": 0.2, "band": "temperate" },
    { "name": "Crow Pass", "x": 240, "y": 80, "elevation": 2100, "coast": 0, "band": "temperate" },
    { "name": "Wolfpine", "x": 260, "y": 520, "elevation": 300, "coast": 0.1, "band": "subarctic" },
    { "name": "The Rime", "x": 150, "y": 1100, "elevation": 40, "coast": 0.6, "band": "polar" },
    { "name": "Port Amber", "x": 90, "y": -480, "elevation": 20, "coast": 0.9, "band": "mediterranean" },
    { "name": "Glass Waste", "x": 620, "y": -700, "elevation": 400, "coast": 0, "band": "arid" },
    { "name": "Fever Isles", "x": -200, "y": -1400, "elevation": 10, "coast": 1, "band": "tropical" }
  ],
  "journeys": [
    {
      "name": "Company",
      "start": "3 Thaw 1492",
      "stops": [
        { "region": "Gullhaven", "pace": 48 },
        { "region": "Elder Vale", "rest": 1, "pace": 30 },
        { "region": "Crow Pass" }
      ]
    }
  ]
}
