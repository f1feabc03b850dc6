{
  "oven_space": 60,
  "products": [
    {"name": "cheese", "tray_size": 10, "tray_cost": 10.0, "price": 3},
    {"name": "roll", "tray_size": 10, "tray_cost": 10.25, "price": 3},
    {"name": "sonho", "tray_size": 10, "tray_cost": 10.5, "price": 3},
    {"name": "broa", "tray_size": 10, "tray_cost": 10.75, "price": 3}
  ],
  "crowds": [{"customers": 60, "odds": 1}],
  "preferences": [
    {"favorite": "cheese", "quantity": 10, "odds": 10, "second_choice": "roll"},
    {"favorite": "cheese", "quantity": 2, "odds": 11, "second_choice": "sonho"},
    {"favorite": "cheese", "quantity": 1, "odds": 12},
    {"favorite": "cheese", "quantity": 1, "odds": 13},
    {"favorite": "roll", "quantity": 10, "odds": 11, "second_choice": "sonho"},
    {"favorite": "roll", "quantity": 2, "odds": 12, "second_choice": "broa"},
    {"favorite": "roll", "quantity": 1, "odds": 13},
    {"favorite": "roll", "quantity": 1, "odds": 14},
    {"favorite": "sonho", "quantity": 10, "odds": 12, "second_choice": "broa"},
    {"favorite": "sonho", "quantity": 2, "odds": 13, "second_choice": "cheese"},
    {"favorite": "sonho", "quantity": 1, "odds": 14},
    {"favorite": "sonho", "quantity": 1, "odds": 15},
    {"favorite": "broa", "quantity": 10, "odds": 13, "second_choice": "cheese"},
    {"favorite": "broa", "quantity": 2, "odds": 14, "second_choice": "roll"},
    {"favorite": "broa", "quantity": 1, "odds": 15},
    {"favorite": "broa", "quantity": 1, "odds": 16}
  ]
}
