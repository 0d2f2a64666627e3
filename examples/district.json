{
  "opens": "07:15",
  "allergens": ["gluten", "milk", "fish"],
  "ovens": [
    {"name": "Oven 1", "racks": 20},
    {"name": "Oven 2", "racks": 20},
    {"name": "Oven 3", "racks": 20},
    {"name": "Oven 4", "racks": 10},
    {"name": "Oven 5", "racks": 10},
    {"name": "Oven 6", "racks": 10},
    {"name": "Oven 7", "racks": 6}
  ],
  "cabinets": [
    {"name": "Cabinet A", "racks": 20},
    {"name": "Cabinet B", "racks": 20},
    {"name": "Cabinet C", "racks": 20},
    {"name": "Cabinet D", "racks": 20}
  ],
  "dishes": [
    {"name": "Lasagne", "portions_per_tray": 16, "oven_min_c": 170, "oven_max_c": 190,
     "cook_minutes": 45, "core_c": 74, "hold_minutes": 2,
     "contains": ["gluten", "milk"], "free_from": []},
    {"name": "Fish fingers", "portions_per_tray": 20, "oven_min_c": 200, "oven_max_c": 220,
     "cook_minutes": 20, "core_c": 70, "hold_minutes": 2,
     "contains": ["gluten", "fish"], "free_from": []},
    {"name": "Potato wedges", "portions_per_tray": 25, "oven_min_c": 200, "oven_max_c": 230,
     "cook_minutes": 30, "core_c": 75, "hold_minutes": 1,
     "contains": [], "free_from": []},
    {"name": "Carrots", "portions_per_tray": 30, "oven_min_c": 170, "oven_max_c": 210,
     "cook_minutes": 15, "core_c": 63, "hold_minutes": 1,
     "contains": [], "free_from": []},
    {"name": "Rice bake", "portions_per_tray": 12, "oven_min_c": 170, "oven_max_c": 190,
     "cook_minutes": 35, "core_c": 74, "hold_minutes": 2,
     "contains": [], "free_from": ["gluten", "milk", "fish"]}
  ],
  "cold_meals": [
    {"name": "Cheese roll", "portions": 500, "contains": ["gluten", "milk"]},
    {"name": "Bean salad", "portions": 80, "contains": []}
  ],
  "vans": [
    {"name": "North", "arrives": "08:40", "leaves": "09:00", "schools": [
      {"name": "Hillside", "classes": [
        {"name": "Year 1", "portions": 50, "meal": ["Fish fingers", "Potato wedges"], "avoids": []},
        {"name": "Year 2", "portions": 62, "meal": ["Fish fingers", "Potato wedges"], "avoids": []},
        {"name": "Year 3", "portions": 60, "meal": ["Fish fingers", "Potato wedges"], "avoids": []},
        {"name": "Year 4", "portions": 48, "meal": ["Lasagne", "Carrots"], "avoids": []},
        {"name": "Year 5", "portions": 54, "meal": ["Lasagne", "Carrots"], "avoids": []},
        {"name": "Year 6", "portions": 62, "meal": ["Lasagne", "Carrots"], "avoids": []},
        {"name": "Diet table", "portions": 13, "meal": ["Rice bake"], "avoids": ["gluten", "milk"]}
      ]},
      {"name": "Riverbank", "classes": [
        {"name": "Year 1", "portions": 62, "meal": ["Fish fingers", "Potato wedges"], "avoids": []},
        {"name": "Year 2", "portions": 46, "meal": ["Fish fingers", "Potato wedges"], "avoids": []},
        {"name": "Year 3", "portions": 62, "meal": ["Fish fingers", "Potato wedges"], "avoids": []},
        {"name": "Year 4", "portions": 44, "meal": ["Lasagne", "Carrots"], "avoids": []},
        {"name": "Year 5", "portions": 58, "meal": ["Lasagne", "Carrots"], "avoids": []},
        {"name": "Year 6", "portions": 52, "meal": ["Lasagne", "Carrots"], "avoids": []},
        {"name": "Diet table", "portions": 14, "meal": ["Rice bake"], "avoids": ["gluten"]}
      ]},
      {"name": "Oakfield", "classes": [
        {"name": "Year 1", "portions": 50, "meal": ["Fish fingers", "Potato wedges"], "avoids": []},
        {"name": "Year 2", "portions": 66, "meal": ["Fish fingers", "Potato wedges"], "avoids": []},
        {"name": "Year 3", "portions": 58, "meal": ["Fish fingers", "Potato wedges"], "avoids": []},
        {"name": "Year 4", "portions": 60, "meal": ["Lasagne", "Carrots"], "avoids": []},
        {"name": "Year 5", "portions": 60, "meal": ["Lasagne", "Carrots"], "avoids": []},
        {"name": "Year 6", "portions": 58, "meal": ["Lasagne", "Carrots"], "avoids": []},
        {"name": "Diet table", "portions": 12, "meal": ["Rice bake"], "avoids": ["gluten", "milk"]}
      ]}
    ]},
    {"name": "East", "arrives": "09:30", "leaves": "09:50", "schools": [
      {"name": "Millbrook", "classes": [
        {"name": "Year 1", "portions": 48, "meal": ["Fish fingers", "Potato wedges"], "avoids": []},
        {"name": "Year 2", "portions": 50, "meal": ["Fish fingers", "Potato wedges"], "avoids": []},
        {"name": "Year 3", "portions": 64, "meal": ["Fish fingers", "Potato wedges"], "avoids": []},
        {"name": "Year 4", "portions": 48, "meal": ["Lasagne", "Carrots"], "avoids": []},
        {"name": "Year 5", "portions": 60, "meal": ["Lasagne", "Carrots"], "avoids": []},
        {"name": "Year 6", "portions": 56, "meal": ["Lasagne", "Carrots"], "avoids": []},
        {"name": "Diet table", "portions": 17, "meal": ["Rice bake"], "avoids": ["gluten"]}
      ]},
      {"name": "Fairview", "classes": [
        {"name": "Year 1", "portions": 64, "meal": ["Fish fingers", "Potato wedges"], "avoids": []},
        {"name": "Year 2", "portions": 68, "meal": ["Fish fingers", "Potato wedges"], "avoids": []},
        {"name": "Year 3", "portions": 46, "meal": ["Fish fingers", "Potato wedges"], "avoids": []},
        {"name": "Year 4", "portions": 48, "meal": ["Lasagne", "Carrots"], "avoids": []},
        {"name": "Year 5", "portions": 68, "meal": ["Lasagne", "Carrots"], "avoids": []},
        {"name": "Year 6", "portions": 62, "meal": ["Lasagne", "Carrots"], "avoids": []},
        {"name": "Diet table", "portions": 6, "meal": ["Rice bake"], "avoids": ["milk"]}
      ]},
      {"name": "Stonebridge", "classes": [
        {"name": "Year 1", "portions": 68, "meal": ["Fish fingers", "Potato wedges"], "avoids": []},
        {"name": "Year 2", "portions": 44, "meal": ["Fish fingers", "Potato wedges"], "avoids": []},
        {"name": "Year 3", "portions": 52, "meal": ["Fish fingers", "Potato wedges"], "avoids": []},
        {"name": "Year 4", "portions": 58, "meal": ["Lasagne", "Carrots"], "avoids": []},
        {"name": "Year 5", "portions": 62, "meal": ["Lasagne", "Carrots"], "avoids": []},
        {"name": "Year 6", "portions": 66, "meal": ["Lasagne", "Carrots"], "avoids": []},
        {"name": "Diet table", "portions": 12, "meal": ["Rice bake"], "avoids": ["gluten", "milk"]}
      ]}
    ]},
    {"name": "South", "arrives": "10:20", "leaves": "10:40", "schools": [
      {"name": "Westgate", "classes": [
        {"name": "Year 1", "portions": 68, "meal": ["Fish fingers", "Potato wedges"], "avoids": []},
        {"name": "Year 2", "portions": 56, "meal": ["Fish fingers", "Potato wedges"], "avoids": []},
        {"name": "Year 3", "portions": 56, "meal": ["Fish fingers", "Potato wedges"], "avoids": []},
        {"name": "Year 4", "portions": 66, "meal": ["Lasagne", "Carrots"], "avoids": []},
        {"name": "Year 5", "portions": 68, "meal": ["Lasagne", "Carrots"], "avoids": []},
        {"name": "Year 6", "portions": 62, "meal": ["Lasagne", "Carrots"], "avoids": []},
        {"name": "Diet table", "portions": 13, "meal": ["Rice bake"], "avoids": ["gluten"]}
      ]},
      {"name": "Larkrise", "classes": [
        {"name": "Year 1", "portions": 54, "meal": ["Fish fingers", "Potato wedges"], "avoids": []},
        {"name": "Year 2", "portions": 46, "meal": ["Fish fingers", "Potato wedges"], "avoids": []},
        {"name": "Year 3", "portions": 44, "meal": ["Fish fingers", "Potato wedges"], "avoids": []},
        {"name": "Year 4", "portions": 48, "meal": ["Lasagne", "Carrots"], "avoids": []},
        {"name": "Year 5", "portions": 58, "meal": ["Lasagne", "Carrots"], "avoids": []},
        {"name": "Year 6", "portions": 50, "meal": ["Lasagne", "Carrots"], "avoids": []},
        {"name": "Diet table", "portions": 10, "meal": ["Rice bake"], "avoids": ["gluten", "milk"]}
      ]},
      {"name": "Kingsway", "classes": [
        {"name": "Year 1", "portions": 56, "meal": ["Fish fingers", "Potato wedges"], "avoids": []},
        {"name": "Year 2", "portions": 68, "meal": ["Fish fingers", "Potato wedges"], "avoids": []},
        {"name": "Year 3", "portions": 64, "meal": ["Fish fingers", "Potato wedges"], "avoids": []},
        {"name": "Year 4", "portions": 52, "meal": ["Lasagne", "Carrots"], "avoids": []},
        {"name": "Year 5", "portions": 56, "meal": ["Lasagne", "Carrots"], "avoids": []},
        {"name": "Year 6", "portions": 60, "meal": ["Lasagne", "Carrots"], "avoids": []},
        {"name": "Diet table", "portions": 12, "meal": ["Rice bake"], "avoids": ["gluten", "milk"]}
      ]}
    ]},
    {"name": "West", "arrives": "11:10", "leaves": "11:30", "schools": [
      {"name": "Ashgrove", "classes": [
        {"name": "Year 1", "portions": 54, "meal": ["Fish fingers", "Potato wedges"], "avoids": []},
        {"name": "Year 2", "portions": 60, "meal": ["Fish fingers", "Potato wedges"], "avoids": []},
        {"name": "Year 3", "portions": 62, "meal": ["Fish fingers", "Potato wedges"], "avoids": []},
        {"name": "Year 4", "portions": 56, "meal": ["Lasagne", "Carrots"], "avoids": []},
        {"name": "Year 5", "portions": 62, "meal": ["Lasagne", "Carrots"], "avoids": []},
        {"name": "Year 6", "portions": 50, "meal": ["Lasagne", "Carrots"], "avoids": []},
        {"name": "Diet table", "portions": 11, "meal": ["Rice bake"], "avoids": ["gluten", "milk"]}
      ]},
      {"name": "Parkside", "classes": [
        {"name": "Year 1", "portions": 44, "meal": ["Fish fingers", "Potato wedges"], "avoids": []},
        {"name": "Year 2", "portions": 52, "meal": ["Fish fingers", "Potato wedges"], "avoids": []},
        {"name": "Year 3", "portions": 62, "meal": ["Fish fingers", "Potato wedges"], "avoids": []},
        {"name": "Year 4", "portions": 64, "meal": ["Lasagne", "Carrots"], "avoids": []},
        {"name": "Year 5", "portions": 66, "meal": ["Lasagne", "Carrots"], "avoids": []},
        {"name": "Year 6", "portions": 48, "meal": ["Lasagne", "Carrots"], "avoids": []},
        {"name": "Diet table", "portions": 17, "meal": ["Rice bake"], "avoids": ["milk"]}
      ]},
      {"name": "Eastwood", "classes": [
        {"name": "Year 1", "portions": 60, "meal": ["Fish fingers", "Potato wedges"], "avoids": []},
        {"name": "Year 2", "portions": 62, "meal": ["Fish fingers", "Potato wedges"], "avoids": []},
        {"name": "Year 3", "portions": 62, "meal": ["Fish fingers", "Potato wedges"], "avoids": []},
        {"name": "Year 4", "portions": 46, "meal": ["Lasagne", "Carrots"], "avoids": []},
        {"name": "Year 5", "portions": 66, "meal": ["Lasagne", "Carrots"], "avoids": []},
        {"name": "Year 6", "portions": 64, "meal": ["Lasagne", "Carrots"], "avoids": []},
        {"name": "Diet table", "portions": 9, "meal": ["Rice bake"], "avoids": ["gluten", "milk"]}
      ]}
    ]}
  ]
}
