// Solves for the weights under which given pairs of blocks weigh the same. The numbers have no
// limit, since a chain of entries such as "aa" to "b." doubles a weight with each state.
import big { Integer, Nat }
import ./states { State }

part proofs/weights

// Which weight a cell has. In a plain count that's its state. In a patterned one, it also depends
// on the cell's place and the time.
pub type Term = Size
pub type WeightCount = Size where it >= 1

// A weight for each term.
pub type Weights = List<Integer>

// The solutions so far, as a basis.
pub type Solutions { pub readonly weight_count: WeightCount, pub readonly basis: List<Weights> }
  claim is_echelon(@basis)
  claim every weights in @basis { weights.size == @weight_count }

// Adding a constant to every weight only counts the cells, so term 0 is fixed at weight 0.
pub fn Solutions.new(weight_count: WeightCount) -> Solutions {
  claim result.weight_count == weight_count and every weights: Vector { result.includes(weights) }

  basis = List.filled_by(weight_count - 1, at => {
    List.filled_by(weight_count, term => Integer.from_int(Int(term == at + 1)))
  })

  prove every weights: Vector { generates(basis, weights, weight_count) } by {
    units_generate(basis, weights, weight_count)
  }

  prove every at in 0..basis.size { leads(basis, at, at + 1) }

  Solutions { weight_count, basis }
}

// Keeps just the solutions under which `before` and `after` weigh the same.
pub fn Solutions.restrict(edit self, before: [Term], after: [Term]) {
  require every term in before { term < @weight_count },
    every term in after { term < @weight_count }
  claim @balance(before, after)
  claim every left: [Term] {
    every right: [Term] {
      if (old self).balance(left, right) { @balance(left, right) }
    }
  }

  claim every weights: Vector {
    if @allows(weights) {
      (old self).allows(weights) and weights.sum(before) == weights.sum(after)
    }
  }

  claim @basis.size < old @basis.size or self == old self
  claim every weights: Vector {
    if (old self).includes(weights)
        and before.size == after.size
        and weights.sum(before) == weights.sum(after) {
      @includes(weights)
    }
  }

  gains = @basis.map(weights => weigh(weights, after).sub(weigh(weights, before)))

  // Eliminating with the last vector that gains keeps the echelon form.
  pivot = gains.find_last_where(gain => not gain.is_zero()) else return
  var basis = List<Weights>()
  spec start = Elimination {
    basis: @basis,
    gains: gains.map(gain => gain.value()),
    pivot,
    reduced: [],
    divisors: [],
  }

  spec var divisors: List<Int> = []
  var unreduced = replace(edit @basis, [])
  pivot_weights = replace(edit unreduced[pivot], [])
  for at, weights in take unreduced {
    invariant every kept in basis { kept.size == @weight_count }
    invariant basis.size == at - Int(at > pivot)

    // Each vector so far is an old one with its gain canceled.
    invariant Elimination { ..start, reduced: basis, divisors }.is_valid()

    // Each divisor has the sign of the pivot's gain, so each first weight stays positive.
    invariant every divisor in divisors {
      divisor != 0 and (divisor < 0) == (gains[pivot].value() < 0)
    }

    if at == pivot { continue }
    if gains[at].is_zero() {
      basis.push(weights)
      spec divisors += [gains[pivot].value()]
    } else {
      (reduced, _divisor) = eliminate(weights, gains[at], pivot_weights, gains[pivot])
      basis.push(reduced)
      spec divisors += [_divisor.value()]
    }
  }

  spec step = Elimination { ..start, reduced: basis, divisors }
  prove every weights: Vector {
    if (old self).includes(weights)
        and before.size == after.size
        and weights.sum(before) == weights.sum(after) {
      generates(basis, weights, @weight_count)
    }
  } by {
    elimination_keeps_solution(step, before, after, weights, @weight_count)
  }

  proof elimination_keeps_echelon(step)
  @basis = basis
}

// Combines two vectors so that their gains cancel, in lowest terms. Also returns what it divided
// by.
fn eliminate(
  weights: Weights,
  gain: Integer,
  pivot: Weights,
  pivot_gain: Integer,
) -> (Weights, Integer) {
  require weights.size == pivot.size
  proved require pivot_gain.value() != 0
  claim result.1.value() != 0 and (result.1.value() < 0) == (pivot_gain.value() < 0)
  claim is_canceled(result.0, result.1.value(), weights, gain.value(), pivot, pivot_gain.value())
  claim every left: [Term] {
    every right: [Term] {
      if pivot_gain.value() * gain_of(weights, left, right)
          == gain.value() * gain_of(pivot, left, right) {
        gain_of(result.0, left, right) == 0
      }
    }
  }

  combined =
    List.filled_by(weights.size, term => pivot_gain.mul(weights[term]).sub(gain.mul(pivot[term])))
  var common = Nat.zero()
  for weight in combined { common = common.gcd(weight.magnitude) }
  divisor = Integer.from_sign_and_magnitude(pivot_gain.negative, common)
  if divisor.is_zero() { panic("the vectors of a basis are independent") }
  reduced = combined.map(weight => divide_exactly(weight, divisor))
  prove every terms: [Term] {
    divisor.value() * sum_of(reduced, terms)
      == pivot_gain.value() * sum_of(weights, terms) - gain.value() * sum_of(pivot, terms)
  } by {
    weight_is_linear(
      reduced,
      divisor.value(),
      weights,
      pivot_gain.value(),
      pivot,
      gain.value(),
      terms,
    )
  }

  (reduced, divisor)
}

fn divide_exactly(number: Integer, divisor: Integer) -> Integer {
  claim result.value() * divisor.value() == number.value()

  division = number.div_rem_truncated(divisor) else panic("the divisor isn't 0")
  if not division.remainder.is_zero() { panic("a common divisor leaves no remainder") }
  division.quotient
}

// Packs the whole basis into one vector, whose weights have a digit for each solution. Two blocks
// then need weighing only once, however many solutions there are.
pub fn Solutions.packed(self, block_size: Size) -> Weights {
  claim tests_all(result, @basis, block_size)

  var packed = List.filled(@weight_count, Integer.from_int(0))
  for weights in @basis { packed = with_digit(packed, weights, block_size) }

  packed
}

fn with_digit(packed: Weights, digits: Weights, block_size: Size) -> Weights {
  require packed.size == digits.size
  claim every before: [Term] {
    every after: [Term] {
      if weigh_alike(result, before, after, block_size) {
        gain_of(packed, before, after) == 0 and gain_of(digits, before, after) == 0
      }
    }
  }

  var largest = Integer.from_int(0)
  for digit in digits {
    if digit.abs().compare(largest) > 0 { largest = digit.abs() }
  }

  // The radix is more than a block can gain in this digit, so no carry can hide a gain.
  radix = largest.mul_int(2 * block_size).add_int(1)
  longer = List.filled_by(packed.size, term => radix.mul(packed[term]).add(digits[term]))
  prove every before: [Term] {
    every after: [Term] {
      if weigh_alike(longer, before, after, block_size) {
        gain_of(packed, before, after) == 0 and gain_of(digits, before, after) == 0
      }
    }
  } by {
    weight_is_linear(longer, 1, packed, radix.value(), digits, -1, before)
    weight_is_linear(longer, 1, packed, radix.value(), digits, -1, after)
    weight_is_bounded(digits, largest.value(), before)
    weight_is_bounded(digits, largest.value(), after)
  }

  longer
}

pub fn weigh(weights: [Integer], terms: [Term]) -> Integer {
  claim result.value() == sum_of(weights, terms)

  var total = Integer.from_int(0)
  for term in terms { total = total.add(weights[term]) }

  total
}

pub spec fn weight_at(weights: [Integer], term: Int) -> Int {
  if 0 <= term < weights.size { weights[term].value() } else { 0 }
}

pub spec fn sum_of(weights: [Integer], terms: [Term]) -> Int {
  terms.sum(term => weight_at(weights, term))
}

// What cells weigh in a plain count.
pub spec fn weight_of(weights: [Integer], cells: [State]) -> Int {
  cells.sum(cell => weight_at(weights, cell))
}

// Weights as a proof has them. Unlike Integers, they can be added and multiplied without limit.
pub spec data Vector { values: List<Int> }

pub spec fn Vector.at(self, term: Int) -> Int { @values.get(term) else 0 }
pub spec fn Vector.sum(self, terms: [Term]) -> Int { terms.sum(term => @at(term)) }

pub spec fn vector_of(weights: [Integer]) -> Vector {
  opaque

  claim result.values.size == weights.size
  claim every term in 0..weights.size { result.values[term] == weights[term].value() }
  claim every terms: [Term] { result.sum(terms) == sum_of(weights, terms) }

  Vector { values: weights.map(weight => weight.value()) }
}

spec fn gain_of(weights: [Integer], before: [Term], after: [Term]) -> Int {
  sum_of(weights, after) - sum_of(weights, before)
}

pub spec fn Solutions.balance(self, before: [Term], after: [Term]) -> Bool {
  every weights in @basis { sum_of(weights, before) == sum_of(weights, after) }
}

spec fn weigh_alike(weights: [Integer], before: [Term], after: [Term], block_size: Int) -> Bool {
  before.size <= block_size and after.size <= block_size and gain_of(weights, before, after) == 0
}

// Blocks that weigh the same under the packed vector do so under every vector of the basis.
pub spec fn tests_all(packed: [Integer], basis: [Weights], block_size: Int) -> Bool {
  every before: [Term] {
    every after: [Term] {
      if weigh_alike(packed, before, after, block_size) {
        every weights in basis { sum_of(weights, before) == sum_of(weights, after) }
      }
    }
  }
}

// The basis is in reduced echelon form, and term 0 weighs 0 throughout. Each vector then has a
// term to itself, so it's independent of the others and of the number of cells.
pub spec fn is_echelon(basis: [Weights]) -> Bool {
  opaque
  every at in 0..basis.size {
    any term: Term { leads(basis, at, term) }
  }
}

// The term's weight is positive in this vector and 0 in the others. The terms before it weigh 0
// from this vector on.
spec fn leads(basis: [Weights], at: Int, term: Term) -> Bool {
  term > 0 and every other, weights in basis {
    (if other == at { weight_at(weights, term) > 0 } else { weight_at(weights, term) == 0 })
      and every earlier: Term {
        if other >= at and earlier < term { weight_at(weights, earlier) == 0 }
      }
  }
}

// Whatever balances under all the solutions balances under these weights too.
pub spec fn Solutions.allows(self, weights: Vector) -> Bool {
  opaque
  every before: [Term] {
    every after: [Term] {
      if @balance(before, after) { weights.sum(before) == weights.sum(after) }
    }
  }
}

pub spec fn Solutions.includes(self, weights: Vector) -> Bool {
  generates(@basis, weights, @weight_count)
}

// Whether the weights are a sum of multiples, maybe fractional, of the basis and the number of
// cells.
pub spec fn generates(basis: [Weights], weights: Vector, weight_count: Int) -> Bool {
  any combination: Combination { combination.makes(weights, basis, weight_count) }
}

// The multiples are `per_cell / scale`, and `factor / scale` for each vector. None has a limit.
spec data Combination { scale: Int, per_cell: Int, factors: List<Int> }

spec fn Combination.makes(self, weights: Vector, basis: [Weights], weight_count: Int) -> Bool {
  @scale != 0 and @factors.size == basis.size and every term: Term {
    if term < weight_count { @total(basis, [term]) == @scale * weights.at(term) }
  }
}

spec fn Combination.total(self, basis: [Weights], terms: [Term]) -> Int {
  @per_cell * terms.size + partial_total(basis, @factors, terms, basis.size)
}

// What the terms weigh under each of the first `count` vectors, times its factor.
spec fn partial_total(basis: [Weights], factors: [Int], terms: [Term], count: Int) -> Int {
  require count <= basis.size
  decreases count

  if count <= 0 { return 0 }
  partial_total(basis, factors, terms, count - 1)
    + (factors.get(count - 1) else 0) * sum_of(basis[count - 1], terms)
}

spec fn is_canceled(
  reduced: [Integer],
  divisor: Int,
  weights: [Integer],
  gain: Int,
  pivot: [Integer],
  pivot_gain: Int,
) -> Bool {
  every term: Term {
    divisor * weight_at(reduced, term)
      == pivot_gain * weight_at(weights, term) - gain * weight_at(pivot, term)
  }
}
