// Puts an exact ceiling on each mix's profit, for far less work than a forecast.
//
// A product sells the most when it's the only one on sale, so no mix earns more than its products
// would if each were alone. The ceiling is close when everything sells out, which is when many
// mixes may earn too nearly the same for the shortlist's floats to tell them apart.
import big { Integer }
import ./bakery { Bakery, Count, ProductId }
import ./mixes { Mix, is_allowed }
import ./ranking { profit_from, profit_of }
import ./tray_caps { is_most_from }

// The ceiling is in cents, over the same denominator as a forecast's profit.
pub data Prospect { mix: Mix, ceiling: Integer }

// What a product earns alone, by its number of trays. Many mixes share each of these.
type Known = Map<(ProductId, Count), Integer>

spec fn are_right(bakery: Bakery, known: Known) -> Bool {
  every id: ProductId, trays: Count {
    if known.get((id, trays)) is some(most) { is_most_from(bakery, id, trays, most.value()) }
  }
}

// Returns these mixes with their ceilings, highest first.
pub fn ranked(bakery: Bakery, candidates: [Mix]) -> List<Prospect> {
  proved require every mix in candidates { is_allowed(bakery, mix) }
  claim result.size == candidates.size
  claim every mix in candidates {
    any prospect in result { prospect.mix == mix }
  }

  claim every prospect in result {
    candidates.has(prospect.mix) and profit_of(bakery, prospect.mix) <= prospect.ceiling.value()
  }

  var known = Known(), prospects = List<Prospect>()
  for mix in candidates {
    prospects.push(Prospect { mix, ceiling: ceiling_of(bakery, mix, edit known) })
  }

  prospects.sort_with((a, b) => a.ceiling.compare(b.ceiling) > 0)
  prospects
}

fn ceiling_of(bakery: Bakery, mix: Mix, edit known: Known) -> Integer {
  proved require is_allowed(bakery, mix), are_right(bakery, known)
  claim profit_of(bakery, mix) <= result.value(), are_right(bakery, known)

  var ceiling = Integer.from_int(0)
  for id in 0..bakery.products.size {
    invariant are_right(bakery, known)
    invariant range_list(0, id).sum(done => profit_from(bakery, mix, done)) <= ceiling.value()

    key = (id, mix[id])
    if not known.has(key) { known[key] = tray_caps.profit_alone(bakery, id, mix[id]) }
    ceiling = ceiling.add(known[key])
  }

  ceiling
}
