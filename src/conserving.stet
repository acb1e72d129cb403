// What it means for a run to conserve a patterned count. Only claims use these definitions.
import ./area { Area, has_area }
import ./block_rule { BlockRule }
import ./grid { Side }
import ./patterned_count { Pattern }
import ./states { State }
import ./stepper { Stepper, is_time }
import ./weights { Vector }

// A patterned count as a proof has it.
pub spec data Weighting { pattern: Pattern, weights: Vector }

pub spec fn Weighting.of_cell(self, time: Int, x: Int, y: Int, state: Int) -> Int {
  @weights.at(@pattern.term_of(time, x, y, state))
}

// What these cells weigh in rows of `width`, with the first at (left, top).
pub spec fn Weighting.of_cells(
  self,
  time: Int,
  left: Int,
  top: Int,
  width: Side,
  cells: [State],
) -> Int {
  opaque
  range_list(0, cells.size)
    .sum(slot => @of_cell(time, left + slot % width, top + slot / width, cells[slot]))
}

pub spec fn Weighting.of_block(self, time: Int, area: Area, cells: [State]) -> Int {
  @of_cells(time, area.across.start, area.down.start, area.across.length, cells)
}

pub spec fn Weighting.of_grid(self, time: Int, width: Side, cells: [State]) -> Int {
  @of_cells(time, 0, 0, width, cells)
}

// At every time, every block keeps its weight, whatever it holds.
pub spec fn is_conserved(rule: BlockRule, stepper: Stepper, weighting: Weighting) -> Bool {
  every time: Int { is_conserved_at(rule, stepper, weighting, time) }
}

pub spec fn is_conserved_at(
  rule: BlockRule,
  stepper: Stepper,
  weighting: Weighting,
  time: Int,
) -> Bool {
  opaque

  require is_time(time)

  every area: Area {
    if has_area(stepper, time, area) { is_conserved_in(rule, weighting, time, area) }
  }
}

pub spec fn is_conserved_in(rule: BlockRule, weighting: Weighting, time: Int, area: Area) -> Bool {
  opaque
  every block: [State] {
    if can_hold(rule, area, block) {
      weighting.of_block(time, area, block)
        == weighting.of_block(time + 1, area, outcome(rule, area, block))
    }
  }
}

pub spec fn can_hold(rule: BlockRule, area: Area, block: [State]) -> Bool {
  block.size == area.size() and every cell in block { cell < rule.states.count() }
}

pub spec fn outcome(rule: BlockRule, area: Area, block: [State]) -> [State] {
  if area.is_whole(rule.shape) { rule.becomes(block) } else { block }
}
