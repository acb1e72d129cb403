// A symmetry never gives two blocks the same image.
part of symmetry

proof fn image_is_undone(
  chosen: Symmetry,
  first: [State],
  second: [State],
  states: States,
  width: Side,
  height: Side,
) {
  require width == height or not chosen.motion.needs_square(), chosen.keeps_states_apart(states)
  require first.size == width * height, every cell in first { cell < states.count() }
  require second.size == width * height, every cell in second { cell < states.count() }
  require chosen.image(first, states, width, height) == chosen.image(second, states, width, height)
  claim first == second

  prove every at in 0..first.size { first[at] == second[at] } by {
    cell_is_moved(chosen.motion, at, width, height)
  }
}

proof fn cell_is_moved(motion: Motion, at: Int, width: Side, height: Side) {
  require width == height or not motion.needs_square(), 0 <= at < width * height
  claim 0 <= motion.destination(at, width, height) < width * height
  claim motion.origin(motion.destination(at, width, height), width, height) == at
}

// Every motion but the quarter turn is its own inverse.
spec fn Motion.destination(self, at: Int, width: Side, height: Side) -> Int {
  if self is :quarter_turn {
    at % width * width + width - 1 - at / width
  } else {
    @origin(at, width, height)
  }
}

spec fn Symmetry.keeps_states_apart(self, states: States) -> Bool {
  every j in 0..states.count() {
    every i in 0..j { @label(u8(i), states) != @label(u8(j), states) }
  }
}
