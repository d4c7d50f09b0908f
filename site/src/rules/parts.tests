const inlet = Square { x: 5, y: 4 }

test "a wide part stretches away from its inlet, whichever way it faces" {
  rightward = Part.with_inlet(inlet, :dominoes, :right, false)
  expect rightward.area() == Area { x: 5, y: 4, width: 2 }
  expect rightward.target() == Square { x: 7, y: 4 }

  leftward = Part.with_inlet(inlet, :dominoes, :left, true)
  expect leftward.area() == Area { x: 4, y: 4, width: 2 }
  expect leftward.target() == Square { x: 4, y: 5 }
}

test "a rocket climbs from its inlet, and a bucket hangs from it" {
  expect Part.with_inlet(inlet, :rocket, :right, true).target() == Square { x: 5, y: 2 }
  expect Part.with_inlet(inlet, :bucket, :left, false).target() == Square { x: 4, y: 5 }
}

test "every part covers its inlet and its outlet, and sends its action outside itself" {
  part = Part.with_inlet(inlet, each(Device.all), each(Facing.all), each(false, true))
  expect part.area().has(inlet) and part.area().has(part.outlet())
  expect not part.area().has(part.target())
}
