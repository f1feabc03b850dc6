{
  "oven_space": 8,
  "products": [
    {"name": "pão de queijo", "tray_size": 12, "tray_cost": 21.00, "price": 4.50, "standing_order": 10},
    {"name": "pão francês", "tray_size": 16, "tray_cost": 9.60, "price": 1.50, "standing_order": 20},
    {"name": "sonho", "tray_size": 6, "tray_cost": 15.00, "price": 6.00},
    {"name": "broa", "tray_size": 8, "tray_space": 2, "tray_cost": 10.00, "price": 3.50}
  ],
  "crowds": [
    {"customers": 40, "odds": 25},
    {"customers": 60, "odds": 50},
    {"customers": 80, "odds": 25}
  ],
  "preferences": [
    {"favorite": "pão de queijo", "second_choice": "pão francês", "odds": 25},
    {"favorite": "pão de queijo", "odds": 15},
    {"favorite": "pão francês", "second_choice": "broa", "odds": 10},
    {"favorite": "pão francês", "odds": 20},
    {"favorite": "sonho", "second_choice": "pão de queijo", "odds": 10},
    {"favorite": "sonho", "odds": 10},
    {"favorite": "broa", "second_choice": "pão francês", "odds": 10}
  ]
}
