// Laws about several calls. This file is only here for its proofs, and can't be imported.
import ./src/block_automaton { BlockAutomaton }

pub fn forward_then_backward(edit run: BlockAutomaton, steps: Size) {
  claim run == old run

  run.forward(steps)
  run.backward(steps)
}

pub fn backward_then_forward(edit run: BlockAutomaton, steps: Size) {
  claim run == old run

  run.backward(steps)
  run.forward(steps)
}
