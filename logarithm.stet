// The logarithm that the claims about speed use. Nothing here is compiled.

// Rounds down, and is 0 for any number below 2.
pub spec fn log2(n: Int) -> Int {
  decreases n
  claim result >= 0
  claim if n >= 1 { 1 << result <= n < 2 << result }

  if n < 2 { 0 } else { 1 + log2(n / 2) }
}

pub proof fn log2_grows(low: Int, high: Int) {
  require low <= high
  decreases high
  claim log2(low) <= log2(high)
  claim if low >= 1 and 2 * low <= high { log2(low) < log2(high) }

  if low >= 2 { log2_grows(low / 2, high / 2) }
}
