import ./mixes
import ./model
import ./samples { Sketch, corner_bakery }

fn Headcount.figures(self) -> List<Int> {
  [@came, @served, @switched, @short, @nothing].map(n => n.to_int() else panic("it's small"))
}

// In 64ths, one customer comes 16 times and two come 48 times. The first is always served. The
// second comes for cheese bread 36 times, and in 27 of them it's gone: 18 take the roll, and 9
// leave. They come for the roll 12 times, and in 3 of them it's gone.
test "a morning that was worked out by hand" {
  plan = forecast.of_mix(corner_bakery(), [1, 1, 0, 0], with_turnout: true)
  turnout = plan.turnout else panic("it was asked for")
  expect plan.denominator.to_int() == 64
  expect turnout.by_favorite[0].figures() == [84, 57, 18, 0, 9]
  expect turnout.by_favorite[1].figures() == [28, 25, 0, 0, 3]
  expect turnout.by_favorite[2].figures() == [0, 0, 0, 0, 0]
  expect turnout.everyone.figures() == [112, 82, 18, 0, 12]
}

test "a turnout equals the model's" (sketch: Sketch, extra_trays: [samples.UpToThree; 4]) {
  shop = sketch.build()
  var mix = mixes.smallest(shop)
  for id in 0..shop.products.size { mix[id] += extra_trays[id] }

  plan = forecast.of_mix(shop, mix, with_turnout: true)
  turnout = plan.turnout else panic("it was asked for")
  by_model = model.expected(shop, samples.for_model(mix))
  expect plan.denominator.to_int() == by_model.mornings
  for id, count in turnout.by_favorite { expect count.figures() == by_model.people[id][..] }
  for column, figure in turnout.everyone.figures() {
    expect figure == by_model.people.sum(row => row[column])
  }
}
