// Why a count of any kind has no total over the grids that it was given.

// Only a two-step count has two grids, and so `different_sizes`.
pub type TotalError = different_states | different_sizes

pub TotalError is Shown {
  fn text(self) -> Text {
    match self {
      :different_states => "the grid's states aren't the count's"
      :different_sizes => "the previous grid isn't the size of the current one"
    }
  }
}
