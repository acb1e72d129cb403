// The few blocks that decide whether a step conserves a patterned count.
import ./area { Area, areas_at, has_area }
import ./block_rule { BlockRule }
import ./conserving { Weighting, can_hold, is_conserved_at, is_conserved_in, outcome }
import ./numbering { number_is_undone }
import ./patterned_count { Pattern }
import ./proofs/remainders { remainders_stay_equal }
import ./samples {
  keep_weight, keeps_weight, lone_cell, nearly_blank_blocks, stand_for, weight_by_slot,
}
import ./schedule { is_covered, kind_of }
import ./states { State }
import ./stepper { Stepper, is_time }
import ./tiling { splits }
import ./weights { Term, Vector }

part proofs/trial

// Something that a block could hold, and what the step would make of it.
pub data Trial { area: Area, block: List<State>, becomes: List<State> }

// If these keep their weight in the step after `time`, every block does, whatever it holds.
pub fn trials_at(rule: BlockRule, stepper: Stepper, samples: [u32], time: Int) -> List<Trial> {
  proved require stepper.follows(rule) and stepper.blocks_fit()
  proved require stand_for(samples, rule.permutation)
  claim every trial in result { has_area(stepper, time, trial.area) and trial.follows(rule) }
  claim every weighting: Weighting {
    if weighting.pattern.is_for(rule) and are_passed(result, weighting, time) {
      is_conserved_at(rule, stepper, weighting, time)
    }
  }

  areas = areas_at(stepper, time)
  var trials = List<Trial>()
  for at, area in areas {
    invariant every weighting: Weighting {
      if weighting.pattern.is_for(rule) and are_passed(trials, weighting, time) {
        every done in 0..at { is_conserved_in(rule, weighting, time, areas[done]) }
      }
    }

    trials.append(trials_in(rule, samples, area))
  }

  prove every weighting: Weighting {
    every area: Area {
      if weighting.pattern.is_for(rule)
          and are_passed(trials, weighting, time)
          and has_area(stepper, time, area) {
        is_conserved_in(rule, weighting, time, area)
      }
    }
  } by {
    if areas.first_where(listed => listed.is_like(area, rule.shape)) is some(listed) {
      like_areas_agree(rule, weighting, time, listed, time, area)
    }
  }

  trials
}

fn trials_in(rule: BlockRule, samples: [u32], area: Area) -> List<Trial> {
  proved require stand_for(samples, rule.permutation)
  claim every trial in result { trial.area == area and trial.follows(rule) }
  claim every weighting: Weighting {
    every time: Int {
      if weighting.pattern.is_for(rule) and are_passed(result, weighting, time) {
        is_conserved_in(rule, weighting, time, area)
      }
    }
  } by {
    if not area.sits_out(rule.shape) {
      samples_decide(rule, samples, weighting, time, area)
    } else {
      lone_cells_decide(rule, weighting, time, area)
    }
  }

  if area.sits_out(rule.shape) {
    return nearly_blank_blocks(area.size(), rule.states.count())
      .map(block => Trial { area, block, becomes: block })
  }

  numbering = rule.permutation.numbering
  samples.map(number => {
    becomes = numbering.block(rule.permutation.results[number])
    Trial { area, block: numbering.block(number), becomes }
  })
}

// Which weights these cells have, if they fill the area at that time.
pub fn terms_in(pattern: Pattern, time: Int, area: Area, cells: [State]) -> List<Term> {
  claim result.size == cells.size
  claim every weights: Vector {
    weights.sum(result) == Weighting { pattern, weights }.of_block(time, area, cells)
  }

  width = area.across.length
  List.filled_by(cells.size, slot => {
    pattern.term(
      time,
      area.across.start + slot % width,
      area.down.start + slot / width,
      cells[slot],
    )
  })
}

pub spec fn Trial.follows(self, rule: BlockRule) -> Bool {
  can_hold(rule, @area, @block) and @becomes == outcome(rule, @area, @block)
}

pub spec fn Trial.is_passed(self, weighting: Weighting, time: Int) -> Bool {
  weighting.of_block(time, @area, @block) == weighting.of_block(time + 1, @area, @becomes)
}

pub spec fn are_passed(trials: [Trial], weighting: Weighting, time: Int) -> Bool {
  every trial in trials { trial.is_passed(weighting, time) }
}
