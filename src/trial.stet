// The few blocks that decide whether a step conserves a patterned count.
import ./area { Area, areas_at }
import ./block_rule { BlockRule }
import ./patterned_count { Pattern }
import ./samples { nearly_blank_blocks }
import ./states { State }
import ./stepper { Stepper }
import ./weights { Term }

// Something that a block could hold, and what the step would make of it.
pub data Trial { area: Area, block: List<State>, becomes: List<State> }

// If these keep their weight in the step after `time`, every block does, whatever it holds.
pub fn trials_at(rule: BlockRule, stepper: Stepper, samples: [u32], time: Int) -> List<Trial> {
  proved require stepper.follows(rule) and stepper.blocks_fit()

  numbering = rule.permutation.numbering
  var trials = List<Trial>()
  for area in areas_at(stepper, time) {
    if area.is_whole(rule.shape) {
      for number in samples {
        becomes = numbering.block(rule.permutation.results[number])
        trials.push(Trial { area, block: numbering.block(number), becomes })
      }
    } else {
      for block in nearly_blank_blocks(area.size(), rule.states.count()) {
        trials.push(Trial { area, block, becomes: block })
      }
    }
  }

  trials
}

// Which weights these cells have, if they fill the area at that time.
pub fn terms_in(pattern: Pattern, time: Int, area: Area, cells: [State]) -> List<Term> {
  width = area.across.length
  List.filled_by(cells.size, slot => {
    pattern.term(
      time,
      area.across.start + slot % width,
      area.down.start + slot / width,
      cells[slot],
    )
  })
}
