// Cellular automata that run backward. README.md has examples.

pub module

import ./src/grid
import ./src/states

pub type State = states.State
pub type StateCount = states.StateCount
pub type States = states.States
pub type StatesError = states.StatesError

pub type Side = grid.Side
pub type Grid = grid.Grid
pub type GridError = grid.GridError
