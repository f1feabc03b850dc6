import ./samples { Sketch }

test "sparse tables give the full one's estimates, wherever the batches are cut" (
  sketch: Sketch,
  positions: List<u8>,
) {
  shop = sketch.build()
  openings = samples.all_openings(shop)
  cuts = ([0, openings.size] + positions.map(at => Int(at) % openings.size)).sorted()
  full = in_batches(shop, openings, Layout { is_sparse: false, cuts: [0, openings.size] })
  sparse = in_batches(shop, openings, Layout { is_sparse: true, cuts: cuts.map(at => Size(at)) })
  expect sparse.size == full.size
  for at, cents in full { expect (sparse[at] - cents).abs() <= cents * 1e-12 }
}
