{
  "oven_space": 1000000000,
  "products": [
    {"name": "a", "tray_size": 1000000000, "tray_cost": 1000000000, "price": 1000000000,
     "standing_order": 1000000000},
    {"name": "b", "tray_size": 1000000000, "tray_cost": 1000000000, "price": 1000000000,
     "standing_order": 1000000000},
    {"name": "c", "tray_size": 1, "tray_space": 1000000000, "tray_cost": 0, "price": 1000000000}
  ],
  "crowds": [{"customers": 20, "odds": 1000000000}],
  "preferences": [{"favorite": "a", "odds": 1000000000}, {"favorite": "b", "odds": 1000000000}]
}
