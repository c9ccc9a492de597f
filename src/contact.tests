test "a contact never pulls, or rubs harder than friction allows" (
  overlap: u8,
  closing: i8,
  sliding: i8,
  shear: i16,
  friction: u8,
) {
  material = Material.new(20.0, F32(friction) / 100.0)
  force = material.force(F32(overlap) / 1000.0, F32(closing), F32(sliding), F32(shear))
  expect force.push >= 0.0
  expect force.rub.abs() <= material.friction * force.push
  expect force.shear.abs() <= material.friction * force.push
}

test "a contact at rest holds its sideways load" {
  force = Material.new(20.0, 0.5).force(0.01, 0.0, 0.0, 7.0)
  expect force.push.is_near(50.0, 1e-3) and force.rub == 7.0 and force.shear == 7.0
}

test "a contact that slides fast rubs at Coulomb's limit, along the sliding" {
  direction: F32 = each(-1.0, 1.0)
  force = Material.new(20.0, 0.5).force(0.01, 0.0, 100.0 * direction, 0.0)
  expect force.rub.is_near(25.0 * direction, 1e-3)
}
