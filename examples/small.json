{
  "opens": "09:00",
  "allergens": ["gluten", "milk"],
  "ovens": [{"name": "Left oven", "racks": 4}, {"name": "Right oven", "racks": 4}],
  "cabinets": [{"name": "Warmer", "racks": 4}],
  "dishes": [
    {"name": "Lasagne", "portions_per_tray": 24, "oven_min_c": 170, "oven_max_c": 190,
     "cook_minutes": 40, "core_c": 74, "hold_minutes": 2,
     "contains": ["gluten", "milk"], "free_from": []},
    {"name": "Rice bake", "portions_per_tray": 12, "oven_min_c": 170, "oven_max_c": 190,
     "cook_minutes": 30, "core_c": 74, "hold_minutes": 2,
     "contains": [], "free_from": ["gluten"]},
    {"name": "Carrots", "portions_per_tray": 40, "oven_min_c": 180, "oven_max_c": 220,
     "cook_minutes": 20, "core_c": 63, "hold_minutes": 1,
     "contains": [], "free_from": ["gluten"]}
  ],
  "cold_meals": [
    {"name": "Cheese roll", "portions": 40, "contains": ["gluten", "milk"]},
    {"name": "Bean salad", "portions": 10, "contains": []}
  ],
  "vans": [
    {"name": "North", "arrives": "09:45", "leaves": "10:00", "schools": [
      {"name": "Hillside", "classes": [
        {"name": "1A", "portions": 22, "meal": ["Lasagne", "Carrots"], "avoids": []},
        {"name": "2A", "portions": 25, "meal": ["Lasagne", "Carrots"], "avoids": []},
        {"name": "Diet table", "portions": 6, "meal": ["Rice bake", "Carrots"], "avoids": ["gluten"]}
      ]}
    ]},
    {"name": "South", "arrives": "10:15", "leaves": "10:30", "schools": [
      {"name": "Riverbank", "classes": [
        {"name": "Owls", "portions": 28, "meal": ["Lasagne", "Carrots"], "avoids": []},
        {"name": "Wrens", "portions": 20, "meal": ["Lasagne", "Carrots"], "avoids": []}
      ]}
    ]}
  ]
}
