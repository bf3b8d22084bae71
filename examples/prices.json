{
  "grades": [
    {
      "name": "veneer", "min_diameter_mm": 350, "pricing": "per_cubic_meter",
      "offers": [{"length_mm": 2600, "price": 210}, {"length_mm": 5200, "price": 225}]
    },
    {
      "name": "saw", "min_diameter_mm": 180, "pricing": "per_cubic_meter",
      "offers": [
        {"length_mm": 3700, "price": 88},
        {"length_mm": 4300, "price": 95},
        {"length_mm": 4900, "price": 99.50}
      ]
    },
    {
      "name": "post", "min_diameter_mm": 100, "pricing": "per_log",
      "offers": [{"length_mm": 2400, "price": 3.25}]
    },
    {
      "name": "pulp", "min_diameter_mm": 70, "pricing": "per_cubic_meter",
      "offers": [{"length_mm": 3000, "price": 32}]
    }
  ]
}
