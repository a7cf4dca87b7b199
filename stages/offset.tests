test "the offset is the mean, wherever the odd sample is" {
  var recording = [F32(0.5); 4]
  recording[each(0..4)] = -0.5
  expect of(recording) == 0.25
}

test "the largest samples don't overflow" {
  most = F32.max_value()
  expect of([-most, most, most, most]) == F64(most) / 2.0
}

expect of([]) == 0.0
