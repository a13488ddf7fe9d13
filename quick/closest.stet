// Ranks the few vectors whose exact distances the quick route has worked out.

import ../numbers/fraction { Fraction }
import ../rules/verdict { is_at_most, is_less }

// A vector of counts, less the whole numbers that are nearest to the estimates.
pub data Measured { offsets: List<F64>, distance: Fraction }

// The closest two of some vectors, and whether a third of them is as close as the second.
pub data Closest { first: Measured, second: Measured, is_second_tied: Bool }
  where first.offsets != second.offsets

// The second sort is stable, so tied vectors stay in dictionary order.
pub inline fn sort_closest_first(edit vectors: List<Measured>) {
  claim is_permutation(vectors, old vectors)
  claim every j in 0..vectors.size {
    every i in 0..j {
      vectors[i].distance.numerator.value() <= vectors[j].distance.numerator.value()
    }
  }

  vectors.sort_with((a, b) => a.offsets < b.offsets)
  vectors.sort_with((a, b) => a.distance.numerator.compare(b.distance.numerator) < 0)
}

spec fn count_closer(vectors: [Measured], distance: Fraction) -> Int {
  opaque
  vectors.count(vector => is_less(vector.distance, distance))
}

spec fn count_as_close(vectors: [Measured], distance: Fraction) -> Int {
  opaque
  vectors.count(vector => is_at_most(vector.distance, distance))
}

pub fn Closest.of(take vectors: List<Measured>) -> Closest {
  proved require every vector in vectors {
    vector.distance.denominator == vectors[0].distance.denominator
  }

  claim is_at_most(result.first.distance, result.second.distance)

  // The two distances are the smallest and the next, and the second is tied exactly when a third is
  // no farther.
  claim count_closer(vectors, result.first.distance) == 0
    and count_as_close(vectors, result.first.distance) >= 1
    and count_closer(vectors, result.second.distance) <= 1
    and count_as_close(vectors, result.second.distance) >= 2
    and result.is_second_tied == (count_as_close(vectors, result.second.distance) > 2)

  spec unsorted = vectors
  sort_closest_first(edit vectors)

  // The counts are plain to see once the vectors are sorted, and sorting doesn't change them.
  proof if vectors.size >= 2 {
    counts_when_sorted(vectors)
    counts_ignore_order(vectors, unsorted, vectors[0].distance)
    counts_ignore_order(vectors, unsorted, vectors[1].distance)
  }

  is_second_tied = vectors.size > 2 and vectors[2].distance == vectors[1].distance
  second = vectors.swap_remove(1)
  Closest { first: vectors.swap_remove(0), second, is_second_tied }
}

proof fn counts_when_sorted(vectors: [Measured]) {
  require vectors.size >= 2
  require every vector in vectors {
    vector.distance.denominator == vectors[0].distance.denominator
  }

  require every j in 0..vectors.size {
    every i in 0..j {
      vectors[i].distance.numerator.value() <= vectors[j].distance.numerator.value()
    }
  }

  (first, second) = (vectors[0].distance, vectors[1].distance)
  claim is_at_most(first, second)
  claim count_closer(vectors, first) == 0 and count_as_close(vectors, first) >= 1
  claim count_closer(vectors, second) <= 1 and count_as_close(vectors, second) >= 2
  claim (vectors.size > 2 and vectors[2].distance == second)
    == (count_as_close(vectors, second) > 2)

  prove every vector in vectors[1..] { not is_less(vector.distance, second) }
  prove vectors[..2].count(vector => is_at_most(vector.distance, second)) == 2
  if vectors.size > 2 {
    vectors[2].distance.numerator.equals_by_value(second.numerator)
    if vectors[2].distance != second {
      prove every vector in vectors[2..] { not is_at_most(vector.distance, second) }
    }
  }
}

proof fn counts_ignore_order(vectors: [Measured], others: [Measured], distance: Fraction) {
  require is_permutation(vectors, others)
  claim count_closer(vectors, distance) == count_closer(others, distance)
  claim count_as_close(vectors, distance) == count_as_close(others, distance)
}
