// The sums of the crowds' odds that claims and proofs use. Nothing here runs: the code adds them up
// for itself, in bakery.stet, and is proved against these.
import ./bakery { Crowd }

pub spec fn total(crowds: [Crowd]) -> Int {
  claim result >= crowds.size

  crowds.sum(crowd => Int(crowd.odds))
}

pub spec fn exactly(crowds: [Crowd], customers: Int) -> Int {
  crowds.sum(crowd => if crowd.customers == customers { Int(crowd.odds) } else { 0 })
}

pub spec fn at_most(crowds: [Crowd], customers: Int) -> Int {
  crowds.sum(crowd => if crowd.customers <= customers { Int(crowd.odds) } else { 0 })
}

pub spec fn more_than(crowds: [Crowd], customers: Int) -> Int {
  crowds.sum(crowd => if crowd.customers > customers { Int(crowd.odds) } else { 0 })
}

// Allowing one more customer adds the crowds of just that size.
pub proof fn one_size_more(crowds: [Crowd], customers: Int) {
  claim at_most(crowds, customers) == at_most(crowds, customers - 1) + exactly(crowds, customers)
  claim 0 <= at_most(crowds, customers - 1) <= at_most(crowds, customers) <= total(crowds)
  claim at_most(crowds, -1) == 0
}
