// Why a run of either kind can't start.

pub type StartError =
  | different_states
  // Only a two-step run gives this one.
  | different_sizes
  // Only a block run gives the rest.
  | blocks_dont_fit
  | no_shifts
  | obstacle_outside(x: Int, y: Int)

pub StartError is Shown {
  fn text(self) -> Text {
    match self {
      :different_states => "the grid's states aren't the rule's"
      :different_sizes => "the previous grid isn't the size of the current one"
      :blocks_dont_fit => "a grid whose edges wrap has to be a whole number of blocks wide and high"
      :no_shifts => "a cycle of shifts needs at least one offset"
      :obstacle_outside(x, y) => "the obstacle at ({x}, {y}) is outside the grid"
    }
  }
}
