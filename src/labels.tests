import sim

fn any_cell() -> Text {
  sim.one_of(["a", "é", "a,b", "\"", ","]) + "x".repeat(Sim.below(20))
}

test "a label gives back its cells, whether it fits or spills" (count: u8) {
  cells = List.filled_by(count % 8, _ => (any_cell(), any_cell()))
  var labels = Labels()
  for (name, group) in cells { labels.add(name, group) }
  for at, (name, group) in cells { expect labels.cells(at) == (name.bytes, group.bytes) }
}
