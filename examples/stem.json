{
  "measurements": [
    {"at_mm": 0, "diameter_mm": 480},
    {"at_mm": 1300, "diameter_mm": 420},
    {"at_mm": 8000, "diameter_mm": 340},
    {"at_mm": 16000, "diameter_mm": 205},
    {"at_mm": 22000, "diameter_mm": 75}
  ],
  "defects": [
    {"from_mm": 0, "to_mm": 600, "best_grade": null},
    {"from_mm": 7200, "to_mm": 9500, "best_grade": "saw"},
    {"from_mm": 17500, "to_mm": 17900, "best_grade": "pulp"}
  ]
}
