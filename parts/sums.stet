// A fact about sums, which only proofs use.

pub spec fn has_no_repeats<T: Exact>(items: [T]) -> Bool {
  every j in 0..items.size {
    every i in 0..j { not identical(items[i], items[j]) }
  }
}

// Two sums are equal if each term of the first has a term of its own in the second, and the
// second's other terms are 0.
pub proof fn same_terms<A: Exact, B: Exact>(
  few: [A],
  many: [B],
  partner: fn(A) -> B,
  f: fn(A) -> Int,
  g: fn(B) -> Int,
) {
  require has_no_repeats(few.map(partner)), has_no_repeats(many)
  require every a in few { many.has(partner(a)) and g(partner(a)) == f(a) }
  require every b in many { g(b) == 0 or few.map(partner).has(b) }

  claim few.sum(f) == many.sum(g)

  sum_of_a_part(few.map(partner), many, g)
}

pub proof fn sum_of_a_part<T: Exact>(few: [T], many: [T], f: fn(T) -> Int) {
  require has_no_repeats(few), has_no_repeats(many)
  require every item in few { many.has(item) }
  require every item in many { f(item) == 0 or few.has(item) }
  decreases few.size

  claim few.sum(f) == many.sum(f)

  if few.last() is some(item) and many.find(item) is some(at) {
    sum_without(many, at, f)
    sum_of_a_part(few[..few.size - 1], many.without(at), f)
  }
}
