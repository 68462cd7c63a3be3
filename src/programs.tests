import ./chamber { Chamber }

fn at(saturation: Celsius, chamber: Celsius, drain: Celsius, load: Celsius) -> Reading {
  Reading { pressure: 317.8, saturation, chamber, drain, load }
}

test "both ends of the band are in range" {
  expect Recipe.solid_134.hold_fault(at(134, 134, 134, 134)) is none
  expect Recipe.solid_134.hold_fault(at(137, 137, 137, 137)) is none
}

test "any one probe can be out of range" {
  cold = each(at(134, 133.99, 134, 134), at(134, 134, 133.99, 134), at(134, 134, 134, 133.99))
  expect Recipe.solid_134.hold_fault(cold) == :too_cold

  hot = each(at(137, 137.01, 137, 137), at(137, 137, 137.01, 137), at(137, 137, 137, 137.01))
  expect Recipe.solid_134.hold_fault(hot) == :too_hot
}

test "steam has to be within a degree of saturation, even with every probe in range" {
  expect Recipe.solid_134.hold_fault(at(135.5, 136.5, 134.5, 134)) is none
  expect Recipe.solid_134.hold_fault(at(135.5, 135.5, 134.49, 135)) == :trapped_air
  expect Recipe.solid_134.hold_fault(at(135.5, 136.51, 135.5, 135)) == :superheated
}

test "each recipe's pressure puts saturated steam in the middle of its band" {
  recipe = each(Recipe.all)
  var vessel = Chamber()
  for _ in 0..600 { vessel.run_one_second(:steam(recipe.pressure), none) }
  expect (vessel.read().saturation - recipe.temperature - 1.5).abs() <= 0.02
}

test "of several faults in one reading, the first in their order is given" {
  expect Recipe.solid_134.hold_fault(at(135.5, 138, 133, 135)) == :too_cold
  expect Recipe.solid_134.hold_fault(at(135.5, 138, 134, 135)) == :too_hot
  expect Recipe.solid_134.hold_fault(at(135.5, 137, 134, 135)) == :trapped_air
}
