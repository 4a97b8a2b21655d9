// What a median is, and the facts about it that proofs need. Of two middle values, it's the
// smaller.

// At least half of the values are this small, and fewer than half are smaller.
pub spec fn is_median(median: Int, values: [Int]) -> Bool {
  2 * values.count(value => value < median)
    < values.size
    <= 2 * values.count(value => value <= median)
}

// The lower middle of a sorted list is its median.
pub proof fn middle_is_median(values: [Int]) {
  require values.size > 0,
    every j in 0..values.size {
      every i in 0..j { values[i] <= values[j] }
    }

  claim is_median(values[(values.size - 1) / 2], values)
}

pub proof fn median_is_unique(a: Int, b: Int, values: [Int]) {
  claim if is_median(a, values) and is_median(b, values) { a == b }
}
