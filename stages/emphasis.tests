test "each sample loses a share of the one before it, as that was given" {
  expect apply([8.0, 2.0, -4.0, 1.0], 0.0) == [8.0, 2.0, -4.0, 1.0]
  expect apply([8.0, 2.0, -4.0, 1.0], 0.5) == [8.0, -2.0, -5.0, 3.0]
  expect apply([8.0, 2.0, -4.0, 1.0], 1.0) == [8.0, -6.0, -6.0, 5.0]
}

expect apply([8.0], 1.0) == [8.0]
expect apply([], 1.0).is_empty()
