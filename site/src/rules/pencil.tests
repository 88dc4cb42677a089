fn after_clicks(used: [Tool]) -> List<Text> {
  var drawing = Circuit()
  for tool in used { drawing = tool.apply(drawing, :bc) }
  drawing.branches.map(branch => branch.label())
}

test "a diode is drawn, turned round and rubbed out" {
  expect after_clicks([Tool.pencil(:diode); 1]) == ["diode from B to C"]
  expect after_clicks([Tool.pencil(:diode); 2]) == ["diode from C to B"]
  expect after_clicks([Tool.pencil(:diode); 3]).is_empty()
}

test "a part is replaced by another, and rubbed out by itself or the eraser" {
  (one, two) = (Tool.pencil(:resistor(1)), Tool.pencil(:resistor(2)))
  expect after_clicks([one, two]) == ["2 kΩ between B and C"]
  expect after_clicks([one, one]).is_empty() and after_clicks([one, :eraser]).is_empty()
}
