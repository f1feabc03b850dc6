{
  "oven_space": 40,
  "products": [
    {"name": "cheese", "tray_size": 16, "tray_cost": 28, "price": 4.5, "standing_order": 10},
    {"name": "roll", "tray_size": 20, "tray_cost": 12, "price": 1.5, "standing_order": 20},
    {"name": "sonho", "tray_size": 12, "tray_cost": 30, "price": 6},
    {"name": "broa", "tray_size": 10, "tray_cost": 12.5, "price": 3.5}
  ],
  "crowds": [
    {"customers": 80, "odds": 25}, {"customers": 100, "odds": 50}, {"customers": 120, "odds": 25}
  ],
  "preferences": [
    {"favorite": "cheese", "second_choice": "roll", "odds": 25},
    {"favorite": "cheese", "odds": 15},
    {"favorite": "roll", "second_choice": "broa", "odds": 10},
    {"favorite": "roll", "odds": 20},
    {"favorite": "sonho", "second_choice": "cheese", "odds": 10},
    {"favorite": "sonho", "odds": 10},
    {"favorite": "broa", "second_choice": "roll", "odds": 10}
  ]
}
