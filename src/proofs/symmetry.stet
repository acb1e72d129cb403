// A symmetry never gives two blocks the same image.
part of symmetry

proof fn image_is_undone(
  chosen: Symmetry,
  first: [State],
  second: [State],
  states: States,
  shape: Shape,
) {
  require shape.width == shape.height or not chosen.motion.needs_square(),
    chosen.keeps_states_apart(states)
  require first.size == shape.width * shape.height, every cell in first { cell < states.count() }
  require second.size == shape.width * shape.height, every cell in second { cell < states.count() }
  require chosen.image(first, states, shape) == chosen.image(second, states, shape)
  claim first == second

  prove every at in 0..first.size { first[at] == second[at] } by {
    cell_is_moved(chosen.motion, at, shape)
  }
}

proof fn cell_is_moved(motion: Motion, at: Int, shape: Shape) {
  require shape.width == shape.height or not motion.needs_square(),
    0 <= at < shape.width * shape.height
  claim 0 <= motion.destination(at, shape) < shape.width * shape.height
  claim motion.origin(motion.destination(at, shape), shape) == at
}

// Every motion but the quarter turn is its own inverse.
spec fn Motion.destination(self, at: Int, shape: Shape) -> Int {
  if self is :quarter_turn {
    at % shape.width * shape.width + shape.width - 1 - at / shape.width
  } else {
    @origin(at, shape)
  }
}

spec fn Symmetry.keeps_states_apart(self, states: States) -> Bool {
  every j in 0..states.count() {
    every i in 0..j { @label(u8(i), states) != @label(u8(j), states) }
  }
}
