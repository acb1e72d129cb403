// Laws about several calls. This file is only here for its proofs, and can't be imported.
import ./src/block_automaton { BlockAutomaton }
import ./src/two_step_automaton { TwoStepAutomaton, return_restores }

pub fn forward_then_backward(edit run: BlockAutomaton, steps: Size) {
  claim run == old run

  run.forward(steps)
  run.backward(steps)
}

pub fn backward_then_forward(edit run: BlockAutomaton, steps: Size) {
  claim run == old run

  run.backward(steps)
  run.forward(steps)
}

// Each count that's reported has the same total at any other time.
pub fn total_never_changes(edit run: BlockAutomaton, which: Size, time: Int) -> Bool {
  claim result

  counts = run.rule.conserved_counts()
  if which >= counts.size { return true }
  before = counts[which].total(run.grid)
  run.go_to(time)
  after = counts[which].total(run.grid)
  proof before.equals_by_value(after)
  before == after
}

pub fn two_step_forward_then_backward(edit run: TwoStepAutomaton, steps: Size) {
  claim run == old run

  run.forward(steps)
  proof return_restores(old run, run.time)
  run.backward(steps)
}

pub fn two_step_backward_then_forward(edit run: TwoStepAutomaton, steps: Size) {
  claim run == old run

  run.backward(steps)
  proof return_restores(old run, run.time)
  run.forward(steps)
}

pub fn two_step_total_never_changes(edit run: TwoStepAutomaton, which: Size, time: Int) -> Bool {
  claim result

  counts = run.rule.conserved_counts()
  if which >= counts.size { return true }
  before = counts[which].total(run.previous, run.grid)
  run.go_to(time)
  before == counts[which].total(run.previous, run.grid)
}
