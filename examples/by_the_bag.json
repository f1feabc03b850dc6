{
  "oven_space": 9,
  "products": [
    {"name": "cheese bread", "tray_size": 12, "tray_cost": 12, "price": 2.5,
     "standing_order": 10},
    {"name": "roll", "tray_size": 20, "tray_cost": 9, "price": 1, "standing_order": 20},
    {"name": "sonho", "tray_size": 6, "tray_cost": 15, "price": 6},
    {"name": "broa", "tray_size": 4, "tray_cost": 10, "price": 5}
  ],
  "crowds": [
    {"customers": 20, "odds": 1}, {"customers": 25, "odds": 2}, {"customers": 30, "odds": 1}
  ],
  "preferences": [
    {"favorite": "cheese bread", "second_choice": "roll", "quantity": 6,
     "second_quantity": 4, "odds": 10},
    {"favorite": "cheese bread", "quantity": 2, "odds": 20},
    {"favorite": "roll", "second_choice": "broa", "quantity": 6, "second_quantity": 1,
     "odds": 15},
    {"favorite": "roll", "quantity": 10, "odds": 5},
    {"favorite": "roll", "quantity": 2, "odds": 20},
    {"favorite": "sonho", "second_choice": "cheese bread", "second_quantity": 2, "odds": 10},
    {"favorite": "sonho", "quantity": 2, "odds": 10},
    {"favorite": "broa", "second_choice": "roll", "second_quantity": 4, "odds": 10}
  ]
}
