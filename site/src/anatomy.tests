test "pulling a handle to where it is in another mouth copies that part alone" (
  from: Mouth,
  to: Mouth,
) {
  expect pull(from, :tongue, handle(to, :tongue)) == Mouth { ..to, lips: from.lips }
  expect pull(from, :lips, handle(to, :lips)) == Mouth { ..from, lips: to.lips }
}

test "a press on a handle takes hold of its own part" (shape: Mouth, part: Part) {
  expect part_at(handle(shape, part)) == part
}

test "a part that's pulled out of the head stops at its limit" {
  shape = Mouth { reach: 500, lift: 500, lips: 500 }
  far_up = Point { x: 900.0, y: -900.0 }
  expect pull(shape, :tongue, far_up) == Mouth { reach: 1000, lift: 1000, lips: 500 }
  expect pull(shape, :lips, far_up).is_closed()
}
