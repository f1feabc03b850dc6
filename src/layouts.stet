// Chooses the tables for some opening shelves. It only affects time and memory, never an answer.
import ./bakery { Bakery }
import ./counter { Shelf }
import ./estimates
import ./full_table
import ./machine { cores }
import ./sparse_table

// These are measured times, where updating one cell of a full table for one customer takes 1.
const full_setup = 12.0
const sparse_setup = 700.0
const sparse_update = 4.0

// A full table with more cells than this takes over 10 GB, and may not fit.
const large_table = 1e9

// A shelf in a sparse table takes the memory of this many cells.
const cells_per_shelf = 12.0

// A sparse table with this many shelves takes about 20 MB, and isn't worth halving.
const small_batch = 2e5

// The openings from each cut up to the next share a table.
pub data Layout { is_sparse: Bool, cuts: List<Size> }

pub spec fn Layout.covers(self, openings: Int) -> Bool {
  @cuts.size >= 2 and @cuts[0] == 0 and @cuts[@cuts.size - 1] == openings
}

pub fn choose(bakery: Bakery, openings: [Shelf]) -> Layout {
  claim result.covers(openings.size)

  full = Layout { is_sparse: false, cuts: [0, openings.size] }
  if not sparse_table.suits(bakery) { return full }

  cells = full_table.size_for(bakery, openings)
  crowd = F64(bakery.largest_crowd())
  var time_limit = cells * (full_setup + crowd)

  // An answer that takes longer is better than running out of memory.
  sparse_memory = F64(cores) * batch_limit(bakery, openings) * cells_per_shelf
  if cells > max(large_table, sparse_memory) { time_limit *= 10.0 }

  // Batches only add shelves, so most mornings needn't try them.
  most_per_core = time_limit / (sparse_setup + sparse_update * crowd)
  if sparse_table.size_for(bakery, openings) >= most_per_core * F64(cores) { return full }

  var cuts: List<Size> = [0]
  shelves = add_batches(edit cuts, bakery, openings, 0)
  if shelves >= most_per_core * F64(min(cuts.size - 1, cores)) { return full }
  Layout { is_sparse: true, cuts }
}

// Returns the most shelves that a sparse table for these openings should have.
//
// When the quantities have little in common, two openings seldom lead to the same shelf, so one
// table for all would be huge and save little. But halving is no use once the fullest opening could
// reach a good part of the table alone.
fn batch_limit(bakery: Bakery, openings: [Shelf]) -> F64 {
  max(small_batch, 4.0 * sparse_table.size_for(bakery, [estimates.most_sales_of(bakery, openings)]))
}

// Adds a cut after each batch of these openings, and returns how many shelves their tables have.
fn add_batches(edit cuts: List<Size>, bakery: Bakery, openings: [Shelf], start: Size) -> F64 {
  claim (old cuts).is_prefix_of(cuts), cuts.size > (old cuts).size
  claim cuts[cuts.size - 1] == start + openings.size

  shelves = sparse_table.size_for(bakery, openings)
  if openings.size <= 1 or shelves <= batch_limit(bakery, openings) {
    cuts.push(start + openings.size)
    return shelves
  }

  half = openings.size / 2
  add_batches(edit cuts, bakery, openings[..half], start)
    + add_batches(edit cuts, bakery, openings[half..], start + half)
}
