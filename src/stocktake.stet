// What becomes of the products under one mix of trays, exactly.
import big { Integer }
import ./bakery { Bakery }
import ./counter { Stock }
import ./forecast
import ./mixes { Mix, on_sale }
import ./sequences { Measure, over_crowds }
import ./shelves { Shelves }
import ./totals { Total, amount_of }

// Each Integer in an outlook is the numerator of a fraction over its forecast's denominator.
pub data Outlook {
  baked: Stock,
  sold: Integer,  // including the standing order
  left_over: Integer,
  sell_out_chance: Integer,
}

// What's on the shelves at closing time, added up over the crowds from the smallest up.
pub type Stocktake {
  closing: List<Total>,
  pub readonly bakery: read Bakery,
  pub readonly mix: Mix,
  pub readonly next_crowd: Size,  // Those with fewer customers than this have been counted.
}
  claim every total in @closing {
    total.amount.value() == over_crowds(
      @bakery.crowds,
      @bakery.preferences,
      on_sale(@bakery, @mix),
      @next_crowd - 1,
      total.measure,
    )
  }

pub fn Stocktake.new(bakery: Bakery, mix: Mix) -> Stocktake {
  claim result.bakery == bakery, result.mix == mix, result.next_crowd == 0

  var measures = List<Measure>()
  for id, product in bakery.products {
    measures.extend([:sold(id, baked: mix[id] * product.tray_size), :left_over(id), :sold_out(id)])
  }

  Stocktake { closing: totals.zeros(measures), bakery, mix, next_crowd: 0 }
}

// Counts the crowds of the next size, if there are any. `shelves` are those that they may leave.
pub fn Stocktake.count_crowd(edit self, shelves: Shelves) {
  proved require @next_crowd <= @bakery.largest_crowd()
  proved require shelves.are_after(@bakery, on_sale(@bakery, @mix), @next_crowd)
  claim @next_crowd == old @next_crowd + 1, @bakery == old @bakery, @mix == old @mix

  proof forecast.next_crowd(@bakery, on_sale(@bakery, @mix), @next_crowd)
  @closing = totals.with_shelves(@closing, @bakery, shelves, @bakery.odds_of_crowd(@next_crowd))
  @next_crowd += 1
}

pub fn Stocktake.outlooks(self) -> List<Outlook> {
  proved require @next_crowd == @bakery.largest_crowd() + 1
  claim forecast.are_exact(@bakery, @mix, result)

  List.filled_by(@bakery.products.size, id => {
    baked = @mix[id] * @bakery.products[id].tray_size
    Outlook {
      baked,
      sold: amount_of(@closing, :sold(id, baked)),
      left_over: amount_of(@closing, :left_over(id)),
      sell_out_chance: amount_of(@closing, :sold_out(id)),
    }
  })
}
