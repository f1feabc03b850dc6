// Either kind of table that can estimate the takings of some opening shelves.
import ./bakery { Bakery, Count }
import ./counter { Shelf }
import ./estimates { is_as_good, is_estimate }
import ./full_table { FullTable }
import ./sparse_table { SparseTable }

pub type Table = full(FullTable) | sparse(SparseTable)

pub spec fn Table.bakery(self) -> Bakery {
  match self {
    :full(table) => table.bakery
    :sparse(table) => table.bakery
  }
}

// How many customers are still to come.
pub spec fn Table.customers(self) -> Count {
  match self {
    :full(table) => table.customers
    :sparse(table) => table.customers
  }
}

pub spec fn Table.shelves(self) -> [Shelf] {
  match self {
    :full(table) => table.shelves
    :sparse(table) => table.shelves()
  }
}

pub fn Table.new(bakery: Bakery, openings: [Shelf], is_sparse: Bool) -> Table {
  claim result.bakery() == bakery, result.customers() == 0

  if is_sparse {
    :sparse(SparseTable(bakery, openings))
  } else {
    :full(FullTable(bakery, openings))
  }
}

pub fn Table.position(self, opening: Shelf) -> Size {
  claim result < @shelves().size, is_as_good(@bakery(), @shelves()[result], opening)

  match self {
    :full(table) => table.position(opening)
    :sparse(table) => table.position(opening)
  }
}

pub fn Table.cents_at(self, position: Size) -> F64 {
  claim position < @shelves().size
    and is_estimate(@bakery(), result, @shelves()[position], @customers())

  match self {
    :full(table) => table.cents_at(position)
    :sparse(table) => table.cents_at(position)
  }
}

pub fn Table.add_customer(edit self) {
  proved require @customers() < @bakery().largest_crowd()
  claim @customers() == (old self).customers() + 1, @bakery() == (old self).bakery()
  claim @shelves() == (old self).shelves()

  match edit self {
    :full(table) => table.add_customer()
    :sparse(table) => table.add_customer()
  }
}
