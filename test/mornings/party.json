{
  "oven_space": 40,
  "products": [
    {"name": "coxinha", "tray_size": 25, "tray_cost": 12, "price": 1.5},
    {"name": "kibe", "tray_size": 25, "tray_cost": 13, "price": 1.5},
    {"name": "esfiha", "tray_size": 25, "tray_cost": 11, "price": 1.4},
    {"name": "empada", "tray_size": 25, "tray_cost": 15, "price": 1.8}
  ],
  "crowds": [{"customers": 12, "odds": 1}],
  "preferences": [
    {"favorite": "coxinha", "quantity": 25, "second_choice": "kibe", "odds": 1},
    {"favorite": "coxinha", "quantity": 50, "second_choice": "kibe", "odds": 1},
    {"favorite": "kibe", "quantity": 25, "second_choice": "esfiha", "odds": 1},
    {"favorite": "kibe", "quantity": 50, "second_choice": "esfiha", "odds": 1},
    {"favorite": "esfiha", "quantity": 25, "second_choice": "empada", "odds": 1},
    {"favorite": "esfiha", "quantity": 50, "second_choice": "empada", "odds": 1},
    {"favorite": "empada", "quantity": 25, "second_choice": "coxinha", "odds": 1},
    {"favorite": "empada", "quantity": 50, "second_choice": "coxinha", "odds": 1}
  ]
}
