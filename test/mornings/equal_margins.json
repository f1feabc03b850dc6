{
  "oven_space": 32,
  "products": [
    {"name": "cheese", "tray_size": 3, "tray_cost": 3, "price": 3},
    {"name": "roll", "tray_size": 3, "tray_cost": 3, "price": 3},
    {"name": "sonho", "tray_size": 3, "tray_cost": 3, "price": 3},
    {"name": "broa", "tray_size": 3, "tray_cost": 3, "price": 3}
  ],
  "crowds": [{"customers": 300, "odds": 1}],
  "preferences": [
    {"favorite": "cheese", "second_choice": "roll", "odds": 25},
    {"favorite": "cheese", "odds": 15},
    {"favorite": "roll", "second_choice": "broa", "odds": 10},
    {"favorite": "roll", "odds": 20},
    {"favorite": "sonho", "second_choice": "cheese", "odds": 10},
    {"favorite": "sonho", "odds": 10},
    {"favorite": "broa", "second_choice": "roll", "odds": 10}
  ]
}
