// Compares two counts by pairing what they count. Nothing here is compiled.

// If each number that passes `f` has its own partner that passes `g`, no more pass `f` than `g`.
pub proof fn count_at_most(
  size: Int,
  f: fn(Int) -> Bool,
  g: fn(Int) -> Bool,
  partner: fn(Int) -> Int,
) {
  require every p in 0..size {
    if f(p) { 0 <= partner(p) < size and g(partner(p)) }
  }

  require every p in 0..size {
    every q in 0..p {
      if f(p) and f(q) { partner(p) != partner(q) }
    }
  }

  claim range_list(0, size).count(f) <= range_list(0, size).count(g)

  filter_is_ascending(size, f)
  filter_is_ascending(size, g)
  pigeonhole(range_list(0, size).filter(f), partner, range_list(0, size).filter(g))
}

proof fn filter_is_ascending(size: Int, f: fn(Int) -> Bool) {
  spec kept = range_list(0, size).filter(f)
  claim every p in kept { 0 <= p < size and f(p) }
  claim every p in 0..size {
    if f(p) { kept.has(p) }
  }

  claim kept.strictly_sorted((a, b) => a < b)
}
