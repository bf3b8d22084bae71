{
  "grades": [
    {
      "name": "veneer", "min_diameter_mm": 350, "max_diameter_mm": 440,
      "scaling": "middle", "pricing": "per_cubic_meter",
      "offers": [
        {"length_mm": 2600, "price": 210, "classes": [{"min_diameter_mm": 400, "price": 260}]},
        {"length_mm": 5200, "price": 225, "classes": [{"min_diameter_mm": 400, "price": 275}]}
      ]
    },
    {
      "name": "saw", "min_diameter_mm": 180, "scaling": "small_end", "pricing": "per_cubic_meter",
      "offers": [
        {
          "length_mm": 3700, "price": 88,
          "classes": [{"min_diameter_mm": 240, "price": 100}, {"min_diameter_mm": 300, "price": 112}]
        },
        {
          "length_mm": 4300, "price": 95,
          "classes": [{"min_diameter_mm": 240, "price": 107}, {"min_diameter_mm": 300, "price": 119}]
        },
        {
          "length_mm": 4900, "price": 99.50,
          "classes": [{"min_diameter_mm": 240, "price": 111.50}, {"min_diameter_mm": 300, "price": 123.50}]
        }
      ]
    },
    {
      "name": "post", "min_diameter_mm": 100, "scaling": "ends", "pricing": "per_log",
      "offers": [{"length_mm": 2400, "price": 3.25, "classes": [{"min_diameter_mm": 140, "price": 0}]}]
    },
    {
      "name": "pulp", "min_diameter_mm": 70, "scaling": "solid", "pricing": "per_cubic_meter",
      "offers": [{"length_mm": 3000, "price": 32}]
    }
  ]
}
