// Of mixes that earn the same, the one with less oven space wins, and then the one with fewer trays
// of the products listed first.
import server/scenarios { CommandResult, run_command }
import ../main { with_tool }

test "a tie goes to fewer trays of the earlier products, as far as max_trays allows"
    with scenarios {
  file = """
    \{
      "oven_space": 3,
      "products": [
        \{"name": "roll", "tray_size": 2, "tray_cost": 1, "price": 2},
        \{"name": "broa", "tray_size": 2, "tray_cost": 1, "price": 2},
        \{"name": "sonho", "tray_size": 2, "tray_cost": 1, "price": 2, "max_trays": 2}
      ],
      "crowds": [\{"customers": 6, "odds": 1}],
      "preferences": [\{"favorite": "sonho", "second_choice": "broa", "odds": 1}]
    }
    """
  expected = """
    Bake 3 trays, using 3 of 3 oven spaces.

    Product  Trays  Baked  Ordered  Sold  Left over    Sells out
    roll         0      0        0  0.00       0.00  not on sale
    broa         1      2        0  2.00       0.00         100%
    sonho        2      4        0  4.00       0.00         100%

    Expected profit: 9.00
    Sold and left over are averages, and sold includes the standing orders.

    """
  with_tool(() => {
    expect run_command("", input: file) == CommandResult { stdout: expected }
  })
}

test "a tie goes to less oven space before it goes by the order of the products" with scenarios {
  file = """
    \{
      "oven_space": 6,
      "products": [
        \{"name": "white roll", "tray_size": 3, "tray_cost": 1, "price": 1},
        \{"name": "brown roll", "tray_size": 3, "tray_cost": 1, "price": 1, "tray_space": 2},
        \{"name": "sonho", "tray_size": 2, "tray_cost": 3, "price": 4}
      ],
      "crowds": [\{"customers": 4, "odds": 1}],
      "preferences": [
        \{"favorite": "white roll", "second_choice": "brown roll", "quantity": 2, "odds": 1},
        \{"favorite": "brown roll", "second_choice": "white roll", "quantity": 2, "odds": 1},
        \{"favorite": "sonho", "odds": 1}
      ]
    }
    """
  expected = """
    Bake 3 trays, using 3 of 6 oven spaces.

    Product     Trays  Baked  Ordered  Sold  Left over    Sells out
    white roll      2      6        0  4.94       1.06        59.3%
    brown roll      0      0        0  0.00       0.00  not on sale
    sonho           1      2        0  1.21       0.79        40.7%

    Expected profit: 4.78
    Sold and left over are averages, and sold includes the standing orders.

    """
  with_tool(() => {
    expect run_command("", input: file) == CommandResult { stdout: expected }
  })
}

// The flavors are alike, so chocolate would get the fifth tray if it had no limit.
test "a flavor at its max_trays passes the extra tray to the one before it" with scenarios {
  file = """
    \{
      "oven_space": 5,
      "products": [
        \{"name": "cheese", "tray_size": 3, "tray_cost": 2, "price": 3},
        \{"name": "guava", "tray_size": 3, "tray_cost": 2, "price": 3},
        \{"name": "coconut", "tray_size": 3, "tray_cost": 2, "price": 3},
        \{"name": "chocolate", "tray_size": 3, "tray_cost": 2, "price": 3, "max_trays": 1}
      ],
      "crowds": [\{"customers": 6, "odds": 1}],
      "preferences": [
        \{"favorite": "cheese", "second_choice": "guava", "quantity": 3, "odds": 1},
        \{"favorite": "cheese", "quantity": 2, "odds": 1},
        \{"favorite": "guava", "second_choice": "coconut", "quantity": 3, "odds": 1},
        \{"favorite": "guava", "quantity": 2, "odds": 1},
        \{"favorite": "coconut", "second_choice": "chocolate", "quantity": 3, "odds": 1},
        \{"favorite": "coconut", "quantity": 2, "odds": 1},
        \{"favorite": "chocolate", "second_choice": "cheese", "quantity": 3, "odds": 1},
        \{"favorite": "chocolate", "quantity": 2, "odds": 1}
      ]
    }
    """
  expected = """
    Bake 5 trays, using 5 of 5 oven spaces.

    Product    Trays  Baked  Ordered            Sold      Left over      Sells out
    cheese         1      3        0   670889/262144  115543/262144   99727/131072
    guava          1      3        0   675809/262144  110623/262144  101055/131072
    coconut        2      6        0  1078009/262144  494855/262144    24447/65536
    chocolate      1      3        0   317017/131072   76199/131072  181869/262144

    Expected profit: 6554783/262144
    Sold and left over are averages, and sold includes the standing orders.

    Favorite   Came         Served       Switched          Short       Nothing
    cheese      3/2  199473/262144   55997/262144    10429/65536  48015/131072
    guava       3/2  198457/262144   87859/262144   32843/262144  74057/262144
    coconut     3/2    82439/65536     2883/32768     5013/65536    2543/32768
    chocolate   3/2      3307/4096   52963/262144    10447/65536  86817/262144
    Everyone      6  469667/131072  219883/262144  136399/262144     1083/1024

    """
  with_tool(() => {
    expect run_command("--exact --customers", input: file) == CommandResult { stdout: expected }
  })
}
