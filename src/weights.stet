// Solves for the weights of states under which given pairs of blocks weigh the same. The numbers
// have no limit, since a chain of entries such as "aa" to "b." doubles a weight with each state.
import big { Integer, Nat }
import ./states { State, StateCount }

part proofs/weights

// A weight for each state.
pub type Weights = List<Integer>

// The solutions so far, as a basis.
pub type Solutions { pub readonly state_count: StateCount, pub readonly basis: List<Weights> }
  claim is_echelon(@basis)

// Adding a constant to every weight only counts the cells, so state 0 is fixed at weight 0.
pub fn Solutions.new(state_count: StateCount) -> Solutions {
  claim result.state_count == state_count and every weights: [Integer] { result.includes(weights) }

  basis = List.filled_by(state_count - 1, at => {
    List.filled_by(state_count, state => Integer.from_int(Int(state == at + 1)))
  })

  prove every weights: [Integer] { spans(basis, weights, state_count) } by {
    units_span(basis, weights, state_count)
  }

  prove every at in 0..basis.size { leads(basis, at, u8(at + 1)) }

  Solutions { state_count, basis }
}

// Keeps just the solutions under which `before` and `after` weigh the same.
pub fn Solutions.restrict(edit self, before: [State], after: [State]) {
  require every cell in before { cell < @state_count }, every cell in after { cell < @state_count }
  claim @balance(before, after)
  claim every left: [State] {
    every right: [State] {
      if (old self).balance(left, right) { @balance(left, right) }
    }
  }

  claim every weights: [Integer] {
    if (old self).includes(weights)
        and before.size == after.size
        and weight_of(weights, before) == weight_of(weights, after) {
      @includes(weights)
    }
  }

  gains = @basis.map(weights => weigh(weights, after).sub(weigh(weights, before)))

  // Eliminating with the last vector that gains keeps the echelon form.
  pivot = gains.find_last_where(gain => not gain.is_zero()) else return
  var basis = List<Weights>()
  spec start = Elimination {
    basis: @basis,
    gains: gains.map(gain => gain.value()),
    pivot,
    reduced: [],
    divisors: [],
  }

  spec var divisors: List<Int> = []
  for at, weights in @basis {
    invariant every kept in basis { weight_of(kept, before) == weight_of(kept, after) }
    invariant basis.size == at - Int(at > pivot)
    invariant Elimination { ..start, reduced: basis, divisors }.is_valid()

    // Each divisor has the sign of the pivot's gain, so each first weight stays positive.
    invariant every divisor in divisors {
      divisor != 0 and (divisor < 0) == (gains[pivot].value() < 0)
    }

    if at == pivot { continue }
    if gains[at].is_zero() {
      basis.push(weights)
      spec divisors += [gains[pivot].value()]
    } else {
      (reduced, _divisor) = eliminate(weights, gains[at], @basis[pivot], gains[pivot])
      basis.push(reduced)
      spec divisors += [_divisor.value()]
    }
  }

  spec step = Elimination { ..start, reduced: basis, divisors }
  prove every weights: [Integer] {
    if @includes(weights) and before.size == after.size and gain_of(weights, before, after) == 0 {
      spans(basis, weights, @state_count)
    }
  } by {
    elimination_keeps_span(step, before, after, weights, @state_count)
  }

  proof elimination_keeps_echelon(step)
  @basis = basis
}

// Combines two vectors so that their gains cancel, in lowest terms. Also returns what it divided
// by.
fn eliminate(
  weights: Weights,
  gain: Integer,
  pivot: Weights,
  pivot_gain: Integer,
) -> (Weights, Integer) {
  require weights.size == pivot.size
  proved require pivot_gain.value() != 0
  claim result.1.value() != 0 and (result.1.value() < 0) == (pivot_gain.value() < 0)
  claim is_canceled(result.0, result.1.value(), weights, gain.value(), pivot, pivot_gain.value())
  claim every left: [State] {
    every right: [State] {
      if pivot_gain.value() * gain_of(weights, left, right)
          == gain.value() * gain_of(pivot, left, right) {
        gain_of(result.0, left, right) == 0
      }
    }
  }

  combined = List.filled_by(
    weights.size,
    state => pivot_gain.mul(weights[state]).sub(gain.mul(pivot[state])),
  )
  var common = Nat.zero()
  for weight in combined { common = common.gcd(weight.magnitude) }
  divisor = Integer.from_sign_and_magnitude(pivot_gain.negative, common)
  if divisor.is_zero() { panic("the vectors of a basis are independent") }
  reduced = combined.map(weight => divide_exactly(weight, divisor))
  prove every cells: [State] {
    divisor.value() * weight_of(reduced, cells)
      == pivot_gain.value() * weight_of(weights, cells) - gain.value() * weight_of(pivot, cells)
  } by {
    weight_is_linear(
      reduced,
      divisor.value(),
      weights,
      pivot_gain.value(),
      pivot,
      gain.value(),
      cells,
    )
  }

  (reduced, divisor)
}

fn divide_exactly(number: Integer, divisor: Integer) -> Integer {
  claim result.value() * divisor.value() == number.value()

  division = number.div_rem_truncated(divisor) else panic("the divisor isn't 0")
  if not division.remainder.is_zero() { panic("a common divisor leaves no remainder") }
  division.quotient
}

// Packs the whole basis into one vector, whose weights have a digit for each solution. Two blocks
// then need weighing only once, however many solutions there are.
pub fn Solutions.packed(self, block_size: Size) -> Weights {
  claim tests_all(result, @basis, block_size)

  var packed = List.filled(@state_count, Integer.from_int(0))
  for weights in @basis { packed = with_digit(packed, weights, block_size) }

  packed
}

fn with_digit(packed: Weights, digits: Weights, block_size: Size) -> Weights {
  require packed.size == digits.size
  claim every before: [State] {
    every after: [State] {
      if weigh_alike(result, before, after, block_size) {
        gain_of(packed, before, after) == 0 and gain_of(digits, before, after) == 0
      }
    }
  }

  var largest = Integer.from_int(0)
  for digit in digits {
    if digit.abs().compare(largest) > 0 { largest = digit.abs() }
  }

  // The radix is more than a block can gain in this digit, so no carry can hide a gain.
  radix = largest.mul_int(2 * block_size).add_int(1)
  longer = List.filled_by(packed.size, state => radix.mul(packed[state]).add(digits[state]))
  prove every before: [State] {
    every after: [State] {
      if weigh_alike(longer, before, after, block_size) {
        gain_of(packed, before, after) == 0 and gain_of(digits, before, after) == 0
      }
    }
  } by {
    weight_is_linear(longer, 1, packed, radix.value(), digits, -1, before)
    weight_is_linear(longer, 1, packed, radix.value(), digits, -1, after)
    weight_is_bounded(digits, largest.value(), before)
    weight_is_bounded(digits, largest.value(), after)
    if weigh_alike(longer, before, after, block_size) {
      prove radix.value() * gain_of(packed, before, after) + gain_of(digits, before, after) == 0
      prove gain_of(digits, before, after).abs() < radix.value()
    }
  }

  longer
}

pub fn weigh(weights: [Integer], cells: [State]) -> Integer {
  claim result.value() == weight_of(weights, cells)

  var total = Integer.from_int(0)
  for cell in cells { total = total.add(weights[cell]) }

  total
}

pub spec fn state_weight(weights: [Integer], state: Int) -> Int {
  if 0 <= state < weights.size { weights[state].value() } else { 0 }
}

pub spec fn weight_of(weights: [Integer], cells: [State]) -> Int {
  cells.sum(cell => state_weight(weights, cell))
}

spec fn gain_of(weights: [Integer], before: [State], after: [State]) -> Int {
  weight_of(weights, after) - weight_of(weights, before)
}

pub spec fn Solutions.balance(self, before: [State], after: [State]) -> Bool {
  every weights in @basis { weight_of(weights, before) == weight_of(weights, after) }
}

spec fn weigh_alike(weights: [Integer], before: [State], after: [State], block_size: Int) -> Bool {
  before.size <= block_size and after.size <= block_size and gain_of(weights, before, after) == 0
}

// Blocks that weigh the same under the packed vector do so under every vector of the basis.
pub spec fn tests_all(packed: [Integer], basis: [Weights], block_size: Int) -> Bool {
  every before: [State] {
    every after: [State] {
      if weigh_alike(packed, before, after, block_size) {
        every weights in basis { weight_of(weights, before) == weight_of(weights, after) }
      }
    }
  }
}

// The basis is in reduced echelon form, and state 0 weighs 0 throughout. Each vector then has a
// state to itself, so it's independent of the others and of the number of cells.
pub spec fn is_echelon(basis: [Weights]) -> Bool {
  opaque
  every at in 0..basis.size {
    any state: State { leads(basis, at, state) }
  }
}

// The state's weight is positive in this vector and 0 in the others. The states before it weigh 0
// from this vector on.
spec fn leads(basis: [Weights], at: Int, state: State) -> Bool {
  state > 0 and every other, weights in basis {
    (if other == at { state_weight(weights, state) > 0 } else { state_weight(weights, state) == 0 })
      and every earlier: State {
        if other >= at and earlier < state { state_weight(weights, earlier) == 0 }
      }
  }
}

pub spec fn Solutions.includes(self, weights: [Integer]) -> Bool {
  spans(@basis, weights, @state_count)
}

// Whether the weights are a sum of multiples, maybe fractional, of the basis and the number of
// cells.
pub spec fn spans(basis: [Weights], weights: [Integer], state_count: Int) -> Bool {
  any combination: Combination { combination.makes(weights, basis, state_count) }
}

// The multiples are `per_cell / scale`, and `factor / scale` for each vector. None has a limit.
spec data Combination { scale: Int, per_cell: Int, factors: List<Int> }

spec fn Combination.makes(self, weights: [Integer], basis: [Weights], state_count: Int) -> Bool {
  @scale != 0 and @factors.size == basis.size and every state: State {
    if state < state_count {
      @total(basis, [state]) == @scale * state_weight(weights, state)
    }
  }
}

spec fn Combination.total(self, basis: [Weights], cells: [State]) -> Int {
  @per_cell * cells.size + partial_total(basis, @factors, cells, basis.size)
}

// What the cells weigh under each of the first `count` vectors, times its factor.
spec fn partial_total(basis: [Weights], factors: [Int], cells: [State], count: Int) -> Int {
  require count <= basis.size
  decreases count

  if count <= 0 { return 0 }
  partial_total(basis, factors, cells, count - 1)
    + (factors.get(count - 1) else 0) * weight_of(basis[count - 1], cells)
}

spec fn is_canceled(
  reduced: [Integer],
  divisor: Int,
  weights: [Integer],
  gain: Int,
  pivot: [Integer],
  pivot_gain: Int,
) -> Bool {
  every state: State {
    divisor * state_weight(reduced, state)
      == pivot_gain * state_weight(weights, state) - gain * state_weight(pivot, state)
  }
}
