{
  "oven_space": 30,
  "products": [
    {"name": "white roll", "tray_size": 10, "tray_cost": 4, "price": 1},
    {"name": "brown roll", "tray_size": 10, "tray_cost": 4, "price": 1},
    {"name": "cream sonho", "tray_size": 10, "tray_cost": 15, "price": 4},
    {"name": "guava sonho", "tray_size": 10, "tray_cost": 15, "price": 4}
  ],
  "crowds": [{"customers": 35, "odds": 1}],
  "preferences": [
    {"favorite": "white roll", "second_choice": "brown roll", "odds": 2},
    {"favorite": "white roll", "second_choice": "brown roll", "quantity": 2, "odds": 3},
    {"favorite": "white roll", "second_choice": "brown roll", "quantity": 6, "odds": 3},
    {"favorite": "brown roll", "second_choice": "white roll", "odds": 2},
    {"favorite": "brown roll", "second_choice": "white roll", "quantity": 2, "odds": 3},
    {"favorite": "brown roll", "second_choice": "white roll", "quantity": 6, "odds": 3},
    {"favorite": "cream sonho", "second_choice": "guava sonho", "odds": 2},
    {"favorite": "cream sonho", "second_choice": "guava sonho", "quantity": 2, "odds": 3},
    {"favorite": "cream sonho", "second_choice": "guava sonho", "quantity": 6, "odds": 3},
    {"favorite": "guava sonho", "second_choice": "cream sonho", "odds": 2},
    {"favorite": "guava sonho", "second_choice": "cream sonho", "quantity": 2, "odds": 3},
    {"favorite": "guava sonho", "second_choice": "cream sonho", "quantity": 6, "odds": 3}
  ]
}
