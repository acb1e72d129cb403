// Cellular automata that run backward. README.md has examples.

pub module

import ./src/block_automaton
import ./src/block_rule
import ./src/breach
import ./src/counts
import ./src/entries
import ./src/grid
import ./src/numbering
import ./src/pair_counts
import ./src/patterned_count
import ./src/rule_error
import ./src/shape
import ./src/start_error
import ./src/states
import ./src/stepper
import ./src/symmetry
import ./src/total_error
import ./src/two_step_automaton
import ./src/two_step_rule

pub type State = states.State
pub type StateCount = states.StateCount
pub type States = states.States
pub type StatesError = states.StatesError

pub type Side = grid.Side
pub type Offset = grid.Offset
pub type Edges = grid.Edges
pub type Grid = grid.Grid
pub type GridError = grid.GridError

pub type Shape = shape.Shape
pub type Entry = entries.Entry
pub type Motion = symmetry.Motion
pub type Symmetry = symmetry.Symmetry
pub type Unlisted = block_rule.Unlisted
pub type BlockCount = numbering.BlockCount
pub type BlockRule = block_rule.BlockRule
pub type RuleError = rule_error.RuleError
pub type Count = counts.Count
pub type TotalError = total_error.TotalError

pub type Shifts = stepper.Shifts
pub type StartTime = block_automaton.StartTime
pub type BlockAutomaton = block_automaton.BlockAutomaton
pub type StartError = start_error.StartError

pub type Period = patterned_count.Period
pub type PatternedCount = patterned_count.PatternedCount
pub type PatternError = patterned_count.PatternError
pub type Breach = breach.Breach

pub type Neighborhood = two_step_rule.Neighborhood
pub type TwoStepRule = two_step_rule.TwoStepRule
pub type TwoStepError = two_step_rule.TwoStepError
pub type TwoStepAutomaton = two_step_automaton.TwoStepAutomaton
pub type Pair = pair_counts.Pair
pub type PairCount = pair_counts.PairCount
