// A first draft of the reduction, in floats.
//
// It does nearly all of the swaps, at a small part of their exact cost. Nothing relies on its being
// right: the basis that it proposes is checked to be reversible, and then reduced exactly.

import ./basis { Basis }

// This is stricter than the exact reduction's test, so that rounding seldom leaves work for that.
const swap_factor = 0.99

// Floats hold every whole number up to this.
const largest_whole = 1 << 53

type Draft {
  // D, and the rows of L up to the diagonal.
  variances: List<F64>,
  couplings: List<List<F64>>,
  // These are as in a Basis.
  forward: List<List<F64>>,
  backward: List<List<F64>>,
}

// Proposes a basis for a symmetric table, or returns none if floats aren't up to it.
pub fn propose(table: [List<F64>]) -> Basis? {
  var draft = try Draft.factor(table)
  draft.reduce()
  Basis.checked(try whole_rows(draft.forward), try whole_rows(draft.backward))
}

// Factors a table, taking the most certain of the remaining counts at each level.
fn Draft.factor(table: [List<F64>]) -> Draft? {
  size = table.size
  var rest = copy table, order = List.filled_by(size, i => i), variances = List<F64>()
  var couplings = List.filled(size, List<F64>())
  for level in 0..size {
    order.swap(level, level + try order[level..].find_min_by(i => rest[i][i]))
    pivot = copy rest[order[level]]
    variance = pivot[order[level]]
    if not (variance > 0.0) { return none }
    variances.push(variance)
    for i in order[level + 1..] {
      coupling = pivot[i] / variance
      couplings[i].push(coupling)
      add_multiple(edit rest[i], pivot, -coupling)
    }
  }

  permutation = order.map(i => List.filled_by(size, j => F64(Int(i == j))))
  Draft {
    variances,
    couplings: order.map(i => couplings[i]),
    forward: permutation,
    backward: permutation,
  }
}

// A level is untangled only when it's about to move, and then all of them are at the end.
simd fn Draft.reduce(edit self) {
  // This ends because each swap shrinks a variance, and leaves those before it alone.
  var level = 1
  while level < @variances.size {
    coupling = @couplings[level][level - 1]
    link = coupling - coupling.round_half_even()
    before = @variances[level - 1]
    if @variances[level] + link * link * before < swap_factor * before {
      if link != coupling { @untangle(level) }
      @swap(level)
      level = max(level - 1, 1)
    } else {
      level += 1
    }
  }

  for last in 1..@variances.size { @untangle(last) }
}

// Brings a whole row of L within ±1/2.
inline fn Draft.untangle(edit self, level: Size) {
  for earlier in reverse 0..level {
    multiple = @couplings[level][earlier].round_half_even()
    if multiple == 0.0 { continue }
    @couplings[level][earlier] -= multiple
    add_multiple(edit @couplings[level], @couplings[earlier], -multiple)
    add_multiple(edit @forward[level], @forward[earlier], -multiple)
    add_multiple(edit @backward[earlier], @backward[level], multiple)
  }
}

// Swaps a level with the one before it.
inline fn Draft.swap(edit self, level: Size) {
  link = @couplings[level].remove(level - 1)
  before = @variances[level - 1]
  new_before = @variances[level] + link * link * before
  new_link = link * (before / new_before)
  @variances[level] *= before / new_before
  @variances[level - 1] = new_before
  for edit row in @couplings[level + 1..] {
    second = row[level - 1] - link * row[level]
    row[level - 1] = row[level] + new_link * second
    row[level] = second
  }

  @couplings.swap(level - 1, level)
  @couplings[level].push(new_link)
  @forward.swap(level - 1, level)
  @backward.swap(level - 1, level)
}

inline fn add_multiple(edit to: [F64], from: [F64], multiple: F64) {
  require from.size <= to.size

  for j in 0..from.size { to[j] += multiple * from[j] }
}

fn whole_rows(rows: [List<F64>]) -> List<List<Int>>? {
  var wholes = List<List<Int>>()
  for row in rows {
    var whole = List<Int>()
    for x in row { whole.push(try x.to_int(-largest_whole, largest_whole)) }
    wholes.push(whole)
  }

  wholes
}
