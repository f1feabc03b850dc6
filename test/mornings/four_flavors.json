{
  "oven_space": 60,
  "products": [
    {"name": "cheese", "tray_size": 10, "tray_cost": 10, "price": 3},
    {"name": "guava", "tray_size": 10, "tray_cost": 10, "price": 3},
    {"name": "coconut", "tray_size": 10, "tray_cost": 10, "price": 3},
    {"name": "chocolate", "tray_size": 10, "tray_cost": 10, "price": 3}
  ],
  "crowds": [{"customers": 62, "odds": 1}],
  "preferences": [
    {"favorite": "cheese", "quantity": 10, "odds": 10, "second_choice": "guava"},
    {"favorite": "cheese", "quantity": 2, "odds": 11, "second_choice": "coconut"},
    {"favorite": "cheese", "odds": 25},
    {"favorite": "guava", "quantity": 10, "odds": 10, "second_choice": "coconut"},
    {"favorite": "guava", "quantity": 2, "odds": 11, "second_choice": "chocolate"},
    {"favorite": "guava", "odds": 25},
    {"favorite": "coconut", "quantity": 10, "odds": 10, "second_choice": "chocolate"},
    {"favorite": "coconut", "quantity": 2, "odds": 11, "second_choice": "cheese"},
    {"favorite": "coconut", "odds": 25},
    {"favorite": "chocolate", "quantity": 10, "odds": 10, "second_choice": "cheese"},
    {"favorite": "chocolate", "quantity": 2, "odds": 11, "second_choice": "guava"},
    {"favorite": "chocolate", "odds": 25}
  ]
}
