import ./examples { dots, gas }
import ./grid { Grid }

fn gas_areas(width: Side, height: Side, edges: Edges, time: Int) -> List<Text> {
  stepper = Stepper.new(gas(), Grid.blank(dots(), width, height), edges, :diagonal, [])
  areas_at(stepper, time).map(area => {
    "{area.across.length}x{area.down.length} at {area.across.start},{area.down.start}"
  })
}

test "where the edges wrap, one block stands for all" {
  expect gas_areas(each(2, 100), 2, :wrap, 0) == ["2x2 at 0,0"]
  expect gas_areas(each(2, 100), 2, :wrap, -1) == ["2x2 at 1,1"]
}

test "each wall and corner cuts its own kind of block" {
  expect gas_areas(100, 3, :walls, 0) == ["2x2 at 0,0", "2x1 at 0,2"]
  expect gas_areas(100, 3, :walls, 1)
    == ["1x1 at 0,0", "2x1 at 1,0", "1x1 at 99,0", "1x2 at 0,1", "2x2 at 1,1", "1x2 at 99,1"]
}

test "a grid may be too small for any whole block" {
  expect span_kinds(2, 5, each(0, 2, 3), :walls) == [Span { start: 0, length: 2 }]
  expect span_kinds(3, 5, 1, :walls) == [Span { start: 0, length: 1 }, Span { start: 1, length: 2 }]
}
