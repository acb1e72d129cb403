................................................................
................................................................
................................................................
................................................................
................................................................
...###....###..##########..###.........###..........########....
...###....###..##########..###.........###..........########....
...###....###..###.........###.........###.........###....###...
...###....###..###.........###.........###.........###....###...
...###....###..###.........###.........###.........###....###...
...###....###..###.........###.........###.........###....###...
...##########..#########...###.........###.........###....###...
...##########..#########...###.........###.........###....###...
...###....###..###.........###.........###.........###....###...
...###....###..###.........###.........###.........###....###...
...###....###..###.........###.........###.........###....###...
...###....###..###.........###.........###.........###....###...
...###....###..##########..##########..##########...########....
...###....###..##########..##########..##########...########....
................................................................
................................................................
................................................................
................................................................
................................................................
