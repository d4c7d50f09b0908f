import ../rules/devices { Device }
import ../rules/grid { Square }
import ../rules/parts { Facing }

test "a lead runs from the mirrored outlet of a part that faces left, to the edge that it leaves by" {
  dominoes = Part {
    device: :dominoes,
    corner: Square { x: 4, y: 2 },
    facing: :left,
    is_turned: true,
  }

  lead = lead_out(dominoes)
  expect lead.point_at(0.0) == Point { x: 414.0, y: 282.0 }
  expect lead.point_at(1.0) == Point { x: 450.0, y: 300.0 }
}

test "the halves of a lead meet, and each stays on its own part" {
  before =
    Part.with_inlet(Square { x: 5, y: 4 }, each(Device.all), each(Facing.all), each(false, true))
  part = Part.with_inlet(before.target(), :cat, before.facing, false)
  expect lead_out(before).end == lead_in(before, part).start

  area = before.area()
  for tenth in 0..=10 {
    point = lead_out(before).point_at(F64(tenth) / 10.0)
    expect F64(area.x * unit) <= point.x <= F64((area.x + area.width) * unit)
    expect F64(area.y * unit) <= point.y <= F64((area.y + area.height) * unit)
  }
}
