test "only closed lips shut a tube" (mouth: Mouth) {
  expect mouth.tube_widths().any(width => width <= 0.0) == mouth.is_closed()
}

test "a lifted tongue narrows the airway to a groove at its crest" {
  mouth = Mouth { reach: 500, lift: 1000, lips: 500 }
  expect mouth.crest_along() == 120.0
  expect mouth.width_at(120.0).is_near(2.4, 1e-9)
  expect mouth.width_at(50.0) == 18.0
  expect mouth.tube_widths().last() == 8.0
}

expect [nearest_amount(-0.2), nearest_amount(0.4567), nearest_amount(7.0)] == [0, 457, 1000]
