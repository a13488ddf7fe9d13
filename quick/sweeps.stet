// Lattice reduction by sweeps: LLL's swaps, made on every other pair of levels at once.
//
// That takes under half as many swaps as the usual order does. Floats choose the steps, but the
// steps themselves are whole and reversible, and nothing relies on their being well chosen.

import ./change { Change, Steps }
import ./forecast
import ./grid { FloatFactors, Grid, Lanes, add_multiple, load, plus_multiple, store }

// Two levels are swapped if that cuts the first one's variance to less than this share.
const swap_factor = 0.99

// The rows of L grow as they're swapped, and their errors compound when they're untangled again. So
// that's done as soon as the squares of a sweep's new entries add up to this. At ten times as much,
// floats begin to lose track of a few tables in a million.
const most_growth = 30_000.0

// A level is moved up past others if that cuts the variance there to less than this share.
const deep_factor = 0.99
const max_deep_rounds = 30

// Each deep round has to be paid for by this many nodes of search, for each entry of the table.
const nodes_per_entry = 10.0

type Sweeper {
  // D, and the rows of L.
  variances: List<F64>,
  couplings: Grid,
  steps: Steps,
  // A swap makes each of its columns of L from `own` times itself, and `partner` times the other.
  // Between swaps, these are 1 and 0.
  own: List<F64>,
  partner: List<F64>,
}

// A swap of a level with the one before it, once `multiple` times that one is taken from it.
data Swap { level: Size = 1, multiple: F64 = 0.0, link: F64 = 0.0 }

// Reduces a table, or returns none if floats and machine words aren't up to it.
pub fn reduce(table: Grid) -> Change? {
  var sweeper = try Sweeper.new(table)
  sweeper.sweep_until_done()
  if sweeper.is_worth_deepening(1) { sweeper.deepen() }
  sweeper.steps.checked()
}

fn Sweeper.new(table: Grid) -> Sweeper? {
  FloatFactors { variances, columns } = try table.factor()
  var couplings = columns.transposed()
  for i in 0..table.size { couplings.at(i, i) = 1.0 }

  // A vector that starts at an odd column may reach just past the last row.
  couplings.cells.grow_by(8, 0.0)
  own = List.filled(table.stride + 1, 1.0)
  Sweeper { variances, couplings, steps: Steps.new(table.size), own, partner: own.map(_ => 0.0) }
}

simd fn Sweeper.sweep_until_done(edit self) {
  var swaps = List.filled(@variances.size / 2 + 1, Swap {})

  // This ends because each swap shrinks a variance, and leaves those before it alone.
  var sweeps = 0, idle = 0
  while idle < 2 {
    var count = 0
    for level in 1 + (sweeps & 1)..@variances.size by 2 {
      coupling = @couplings.at(level, level - 1)
      multiple = coupling.round_half_even()
      (link, before) = (coupling - multiple, @variances[level - 1])
      swaps[count] = Swap { level, multiple, link }
      count += Int(link.mul_add(link * before, @variances[level]) < swap_factor * before)
    }

    if count > 0 and @swap_all(swaps[..count]) > most_growth { @untangle() }
    idle = if count == 0 { idle + 1 } else { 0 }
    sweeps += 1
  }

  @untangle()
}

// Reduces further by Schnorr and Euchner's deep insertions, for as long as that takes much less
// time than the search is likely to.
simd fn Sweeper.deepen(edit self) {
  size = @variances.size
  for round in 1..=max_deep_rounds {
    if not @is_worth_deepening(round) { break }

    var has_moved = false
    for level in 1..size {
      @untangle_row(level)
      for at in reverse @best_place(level) + 1..=level {
        _ = @swap_all([Swap { level: at, link: @couplings.at(at, at - 1) }])
        has_moved = true
      }
    }

    if not has_moved { break }
  }

  @sweep_until_done()
}

fn Sweeper.is_worth_deepening(self, round: Size) -> Bool {
  nodes = forecast.nodes(@variances, forecast.usual_radius(@variances))
  nodes > F64(round * @variances.size * @variances.size) * nodes_per_entry
}

// Returns the first place where a level would have a clearly smaller variance than the one there.
inline fn Sweeper.best_place(self, level: Size) -> Size {
  var place = level, variance = @variances[level]
  for earlier, coupling in reverse @couplings.row(level)[..level] {
    variance += coupling * coupling * @variances[earlier]
    if variance < deep_factor * @variances[earlier] { place = earlier }
  }

  place
}

inline fn Sweeper.untangle_row(edit self, level: Size) {
  for earlier in reverse 0..level {
    multiple = @couplings.at(level, earlier).round_half_even()
    if multiple != 0.0 { @subtract(level, earlier, multiple) }
  }
}

inline fn Sweeper.subtract(edit self, level: Size, earlier: Size, multiple: F64) {
  @steps.subtract(level, earlier, wrapped(multiple))
  (stride, length) = (@couplings.stride, (earlier & ~7) + 8)
  start = level * stride
  edit cells = @couplings.cells[..]
  add_multiple(
    edit cells[start..][..length],
    cells[..start][earlier * stride..][..length],
    -multiple,
  )
}

// Makes swaps whose levels are all odd or all even, in rising order. Returns the sum of the squares
// in the rows that moved up.
inline fn Sweeper.swap_all(edit self, swaps: [Swap]) -> F64 {
  stride = @couplings.stride
  var squares = [0.0; 8]
  edit cells = @couplings.cells[..]
  for swap in swaps {
    Swap { level, multiple, link } = swap
    (before, after) = (@variances[level - 1], @variances[level])
    new_before = link.mul_add(link * before, after)
    reciprocal = 1.0 / new_before
    @variances[level - 1] = new_before
    @variances[level] = before * after * reciprocal
    (@own[level - 1], @partner[level - 1]) = (link * before * reciprocal, after * reciprocal)
    (@own[level], @partner[level]) = (-link, 1.0)

    @steps.subtract_and_swap(level, wrapped(multiple))
    start = level * stride
    subtract_and_swap(
      edit cells[..start][start - stride..],
      edit cells[start..][..stride],
      multiple,
      edit squares,
    )
  }

  // Each pair of columns is mixed, four pairs to a vector.
  shift = (swaps[0].level - 1) & 1
  first = ((swaps[0].level - 1 - shift) & ~7) + shift
  for column in first..swaps[swaps.size - 1].level by 8 {
    (own, partner) = (load(@own, column), load(@partner, column))
    for at in column * stride + column..@variances.size * stride by stride {
      lanes = load(cells, at)
      var mixed = [0.0; 8]
      for k in 0..8 { mixed[k] = lanes[k ^ 1] }
      for k in 0..8 { mixed[k] = lanes[k].mul_add(own[k], mixed[k] * partner[k]) }
      store(edit cells, at, mixed)
    }

    store(edit @own, column, [1.0; 8])
    store(edit @partner, column, [0.0; 8])
  }

  squares.sum()
}

inline fn subtract_and_swap(
  edit upper: [F64],
  edit lower: [F64],
  multiple: F64,
  edit squares: Lanes,
) {
  require upper.size == lower.size

  for at in 0..upper.size - 7 by 8 {
    (above, below) = (load(upper, at), load(lower, at))
    raised = plus_multiple(below, above, -multiple)
    for k in 0..8 { squares[k] = raised[k].mul_add(raised[k], squares[k]) }
    store(edit upper, at, raised)
    store(edit lower, at, above)
  }
}

// Brings all of L within ±1/2, a column at a time.
simd fn Sweeper.untangle(edit self) {
  size = @variances.size
  var tangled = List.filled(size, (Size(0), 0.0))
  for earlier in reverse 0..size {
    var count = 0
    for level in earlier + 1..size {
      multiple = @couplings.at(level, earlier).round_half_even()
      tangled[count] = (level, multiple)
      count += Int(multiple.abs() > 0.0)
    }

    for (level, multiple) in tangled[..count] { @subtract(level, earlier, multiple) }
  }
}

// Returns the low 32 bits of a whole number within ±2^51. Any other number gives a step that's as
// reversible, but useless.
inline fn wrapped(whole: F64) -> i32 { i32.wrap((whole + F64(3 << 51)).bits()) }
