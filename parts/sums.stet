// A fact about sums, which only proofs use.

pub spec fn has_no_repeats<T: Exact>(items: [T]) -> Bool {
  every j in 0..items.size {
    every i in 0..j { not identical(items[i], items[j]) }
  }
}

// A sum can leave out the items whose terms are 0, and take the rest in any order.
pub proof fn sum_of_a_part<T: Exact>(few: [T], many: [T], f: fn(T) -> Int) {
  require has_no_repeats(few), has_no_repeats(many)
  require every item in few { many.has(item) }
  require every item in many { f(item) == 0 or few.has(item) }
  decreases few.size

  claim few.sum(f) == many.sum(f)

  if few.last() is some(item) and many.find(item) is some(at) {
    sum_of_a_part(few[..few.size - 1], many.without(at), f)
  }
}
