// Solves for the weights of states under which given pairs of blocks weigh the same. The numbers
// have no limit, since a chain of entries such as "aa" to "b." doubles a weight with each state.
import big { Integer, Nat }
import ./states { State, StateCount }

// A weight for each state.
pub type Weights = List<Integer>

// The solutions so far, as a basis in reduced echelon form: each vector's first weight that isn't 0
// is positive, and belongs to a state that weighs 0 in all the others.
pub type Solutions { state_count: StateCount, pub readonly basis: List<Weights> }

// Adding a constant to every weight only counts the cells, so state 0 is fixed at weight 0.
pub fn Solutions.new(state_count: StateCount) -> Solutions {
  basis = List.filled_by(state_count - 1, at => {
    List.filled_by(state_count, state => Integer.from_int(Int(state == at + 1)))
  })

  Solutions { state_count, basis }
}

// Keeps just the solutions under which `before` and `after` weigh the same.
pub fn Solutions.restrict(edit self, before: [State], after: [State]) {
  require every cell in before { cell < @state_count }, every cell in after { cell < @state_count }
  claim @balance(before, after)
  claim every left: [State] {
    every right: [State] {
      if (old self).balance(left, right) { @balance(left, right) }
    }
  }

  gains = @basis.map(weights => weigh(weights, after).sub(weigh(weights, before)))

  // Eliminating with the last vector that gains keeps the echelon form.
  pivot = gains.find_last_where(gain => not gain.is_zero()) else return
  var basis = List<Weights>()
  for at, weights in @basis {
    invariant every kept in basis { weight_of(kept, before) == weight_of(kept, after) }

    if at == pivot { continue }
    if gains[at].is_zero() {
      basis.push(weights)
    } else {
      basis.push(eliminate(weights, gains[at], @basis[pivot], gains[pivot]))
    }
  }

  @basis = basis
}

// Combines two vectors so that their gains cancel, in lowest terms.
fn eliminate(weights: Weights, gain: Integer, pivot: Weights, pivot_gain: Integer) -> Weights {
  require weights.size == pivot.size
  claim every left: [State] {
    every right: [State] {
      if pivot_gain.value() * gain_of(weights, left, right)
          == gain.value() * gain_of(pivot, left, right) {
        gain_of(result, left, right) == 0
      }
    }
  }

  combined = List.filled_by(
    weights.size,
    state => pivot_gain.mul(weights[state]).sub(gain.mul(pivot[state])),
  )
  var common = Nat.zero()
  for weight in combined { common = common.gcd(weight.magnitude) }
  divisor = Integer.from_sign_and_magnitude(pivot_gain.negative, common)
  if divisor.is_zero() { panic("the vectors of a basis are independent") }
  reduced = combined.map(weight => divide_exactly(weight, divisor))
  prove every cells: [State] {
    divisor.value() * weight_of(reduced, cells)
      == pivot_gain.value() * weight_of(weights, cells) - gain.value() * weight_of(pivot, cells)
  } by {
    weight_is_linear(
      reduced,
      divisor.value(),
      weights,
      pivot_gain.value(),
      pivot,
      gain.value(),
      cells,
    )
  }

  reduced
}

fn divide_exactly(number: Integer, divisor: Integer) -> Integer {
  claim result.value() * divisor.value() == number.value()

  division = number.div_rem_truncated(divisor) else panic("the divisor isn't 0")
  if not division.remainder.is_zero() { panic("a common divisor leaves no remainder") }
  division.quotient
}

fn weigh(weights: [Integer], cells: [State]) -> Integer {
  claim result.value() == weight_of(weights, cells)

  var total = Integer.from_int(0)
  for cell in cells { total = total.add(weights[cell]) }

  total
}

pub spec fn state_weight(weights: [Integer], state: Int) -> Int {
  if 0 <= state < weights.size { weights[state].value() } else { 0 }
}

pub spec fn weight_of(weights: [Integer], cells: [State]) -> Int {
  cells.sum(cell => state_weight(weights, cell))
}

spec fn gain_of(weights: [Integer], before: [State], after: [State]) -> Int {
  weight_of(weights, after) - weight_of(weights, before)
}

pub spec fn Solutions.balance(self, before: [State], after: [State]) -> Bool {
  every weights in @basis { weight_of(weights, before) == weight_of(weights, after) }
}

proof fn weight_is_linear(
  c: [Integer],
  z: Int,
  a: [Integer],
  x: Int,
  b: [Integer],
  y: Int,
  cells: [State],
) {
  require a.size == c.size, b.size == c.size
  require every state in 0..c.size {
    z * c[state].value() == x * a[state].value() - y * b[state].value()
  }

  claim z * weight_of(c, cells) == x * weight_of(a, cells) - y * weight_of(b, cells)

  if cells.size > 0 { weight_is_linear(c, z, a, x, b, y, cells[..cells.size - 1]) }
}
