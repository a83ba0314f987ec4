{
  "arrivals": [
    {"hours": 9, "per_hour": 4},
    {"hours": 15, "per_hour": 0.25}
  ],
  "stages": [
    {"name": "compile", "minutes": 5, "spread_minutes": 1, "fault_chance": 0.01},
    {"name": "unit", "minutes": 8, "spread_minutes": 2, "fault_chance": 0.02, "flake_chance": 0.01},
    {"name": "system", "minutes": 17, "spread_minutes": 5, "fault_chance": 0.02, "flake_chance": 0.04}
  ],
  "machines": [2, 4]
}
