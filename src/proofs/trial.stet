// A few blocks stand for all that a step has, and a few steps for all times.
part of trial

// The samples stand for the table, under the weights that this block's cells have.
proof fn samples_decide(
  rule: BlockRule,
  samples: [u32],
  weighting: Weighting,
  time: Int,
  area: Area,
) {
  spec table = rule.permutation

  require weighting.pattern.is_for(rule), not area.sits_out(rule.shape), stand_for(samples, table)
  require every number in samples { entry_is_kept(rule, weighting, time, area, number) }

  claim is_conserved_in(rule, weighting, time, area)

  local = local_weights(weighting, time, area)
  prove every number in 0..table.results.size {
    keeps_weight(table, local, number) == entry_is_kept(rule, weighting, time, area, number)
  } by {
    local_weights_agree(weighting, time, area, 0, table.numbering.cells_of(number))
    local_weights_agree(weighting, time, area, 1, table.numbering.cells_of(table.results[number]))
  }

  prove keep_weight(table, local, samples)
  prove every block: [State] {
    if can_hold(rule, area, block) {
      weighting.of_block(time, area, block)
        == weighting.of_block(time + 1, area, outcome(rule, area, block))
    }
  } by {
    number_is_undone(block, rule.states.count())
  }
}

spec fn entry_is_kept(
  rule: BlockRule,
  weighting: Weighting,
  time: Int,
  area: Area,
  number: Int,
) -> Bool {
  table = rule.permutation
  weighting.of_block(time, area, table.numbering.cells_of(number)) == weighting.of_block(
    time + 1,
    area,
    table.numbering.cells_of(table.results.get(number) else 0),
  )
}

// The weights of a block's slots before a step, and then after it.
spec fn local_weights(weighting: Weighting, time: Int, area: Area) -> Vector {
  states = weighting.pattern.state_count
  values = range_list(0, 2 * area.size() * states).map(
    term => slot_weight(
      weighting,
      time + term / states / area.size(),
      area,
      term / states % area.size(),
      term % states,
    )
  )
  Vector { values }
}

pub spec fn slot_weight(weighting: Weighting, time: Int, area: Area, slot: Int, state: Int) -> Int {
  opaque
  width = area.across.length
  weighting.of_cell(time, area.across.start + slot % width, area.down.start + slot / width, state)
}

pub proof fn block_weighs_its_slots(weighting: Weighting, time: Int, area: Area, cells: [State]) {
  claim weighting.of_block(time, area, cells)
    == range_list(0, cells.size).sum(slot => slot_weight(weighting, time, area, slot, cells[slot]))
}

proof fn local_weights_agree(
  weighting: Weighting,
  time: Int,
  area: Area,
  steps: Int,
  cells: [State],
) {
  spec local = local_weights(weighting, time, area)
  spec states = weighting.pattern.state_count

  require 0 <= steps <= 1, cells.size == area.size(), every cell in cells { cell < states }

  claim weight_by_slot(local, cells, steps * area.size(), states)
    == weighting.of_block(time + steps, area, cells)

  block_weighs_its_slots(weighting, time + steps, area, cells)
  prove every slot in 0..cells.size {
    local.at((steps * area.size() + slot) * states + cells[slot])
      == slot_weight(weighting, time + steps, area, slot, cells[slot])
  } by {
    splits(steps * area.size() + slot, cells[slot], states)
    splits(steps, slot, area.size())
  }
}

// In a block that sits out, each cell then gains as much in any state as it does in state 0.
proof fn lone_cells_decide(rule: BlockRule, weighting: Weighting, time: Int, area: Area) {
  require area.sits_out(rule.shape)
  require every slot in 0..area.size() {
    every state in 0..rule.states.count() {
      gain(weighting, time, area, lone_cell(area.size(), slot, u8(state))) == 0
    }
  }

  claim is_conserved_in(rule, weighting, time, area)

  slots = range_list(0, area.size())
  blank = lone_cell(area.size(), 0, 0)

  // The blank block gains nothing, and every other one gains as much as it does.
  prove gain(weighting, time, area, blank) == 0
  prove every block: [State] {
    if can_hold(rule, area, block) {
      weighting.of_block(time, area, block) == weighting.of_block(time + 1, area, block)
    }
  } by {
    prove every slot in 0..area.size() {
      slot_gain(weighting, time, area, slot, block[slot])
        == slot_gain(weighting, time, area, slot, blank[slot])
    } by {
      lone = lone_cell(area.size(), slot, block[slot])
      sum_differs_at(
        slots,
        slot,
        at => slot_gain(weighting, time, area, at, lone[at]),
        at => slot_gain(weighting, time, area, at, blank[at]),
      )
    }

    prove gain(weighting, time, area, block) == gain(weighting, time, area, blank)
  }
}

spec fn gain(weighting: Weighting, time: Int, area: Area, block: [State]) -> Int {
  claim result
      == weighting.of_block(time + 1, area, block) - weighting.of_block(time, area, block) by {
    block_weighs_its_slots(weighting, time, area, block)
    block_weighs_its_slots(weighting, time + 1, area, block)
  }

  range_list(0, block.size).sum(slot => slot_gain(weighting, time, area, slot, block[slot]))
}

spec fn slot_gain(weighting: Weighting, time: Int, area: Area, slot: Int, state: State) -> Int {
  slot_weight(weighting, time + 1, area, slot, state)
    - slot_weight(weighting, time, area, slot, state)
}

proof fn like_areas_agree(
  rule: BlockRule,
  weighting: Weighting,
  time: Int,
  area: Area,
  other_time: Int,
  other: Area,
) {
  spec period = weighting.pattern.period

  require weighting.pattern.is_for(rule), area.is_like(other, rule.shape)
  require time.floor_mod(period) == other_time.floor_mod(period)
  require is_conserved_in(rule, weighting, time, area)

  claim is_conserved_in(rule, weighting, other_time, other)

  prove every block: [State] {
    if can_hold(rule, other, block) {
      weighting.of_block(other_time, other, block)
        == weighting.of_block(other_time + 1, other, outcome(rule, other, block))
    }
  } by {
    like_areas_weigh_alike(weighting, time, area, other_time, other, block)
    like_areas_weigh_alike(
      weighting,
      time + 1,
      area,
      other_time + 1,
      other,
      outcome(rule, area, block),
    )
  }
}

proof fn like_areas_weigh_alike(
  weighting: Weighting,
  time: Int,
  area: Area,
  other_time: Int,
  other: Area,
  cells: [State],
) {
  spec pattern = weighting.pattern

  require area.is_like(other, pattern.shape)
  require time.floor_mod(pattern.period) == other_time.floor_mod(pattern.period)

  claim weighting.of_block(time, area, cells) == weighting.of_block(other_time, other, cells)

  block_weighs_its_slots(weighting, time, area, cells)
  block_weighs_its_slots(weighting, other_time, other, cells)
  prove every slot in 0..cells.size {
    slot_weight(weighting, time, area, slot, cells[slot])
      == slot_weight(weighting, other_time, other, slot, cells[slot])
  } by {
    remainders_stay_equal(
      area.across.start,
      other.across.start,
      slot % area.across.length,
      pattern.shape.width,
    )
    remainders_stay_equal(
      area.down.start,
      other.down.start,
      slot / area.across.length,
      pattern.shape.height,
    )
  }
}

// A step conserves what another of its kind does.
pub proof fn covered_step_conserves(
  rule: BlockRule,
  stepper: Stepper,
  weighting: Weighting,
  times: [Int],
  time: Int,
) {
  spec period = weighting.pattern.period

  require stepper.shape == rule.shape, weighting.pattern.is_for(rule), is_time(time)
  require is_covered(stepper, period, times, time)
  require every first in times {
    is_time(first)
      and if first <= time or time < 0 { is_conserved_at(rule, stepper, weighting, first) }
  }

  claim is_conserved_at(rule, stepper, weighting, time)

  kind = kind_of(stepper, period, time)
  if times.first_where(
    first => kind_of(stepper, period, first) == kind and (first <= time or time < 0)
  ) is some(first) {
    prove every area: Area {
      if has_area(stepper, time, area) { is_conserved_in(rule, weighting, time, area) }
    } by {
      prove has_area(stepper, first, area)
      like_areas_agree(rule, weighting, first, area, time, area)
    }
  }
}
