// What the tests of both tables expect of an estimate.
import ./mixes { Mix }
import ./model
import ./samples

// A sketch has up to three preferences, so each customer adds at most 13 slips. No amount is
// negative, so a slip is at most an epsilon of the whole. The model's float takes the other three.
const epsilons_per_customer = 16

// The bakery has one crowd, and a sketch's preferences.
pub fn expect_near_model(estimate: F64, shop: Bakery, mix: Mix) {
  cents = model.counter_cents(shop, samples.for_model(mix))
  epsilons = epsilons_per_customer * shop.largest_crowd()
  expect (estimate - cents).abs() <= cents * F64(epsilons) * F64.epsilon()
}
