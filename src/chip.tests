import ./helpers { all_shapes, some_code }

test "a code can be invented in every shape that's said to have one" {
  var rng = random.new(1)
  for shape in all_shapes() { expect invent_code(shape, edit rng).shape() == shape }
}

test "a single leak never shows" (seed: u32) {
  var rng = random.new(seed)
  secret = some_code(edit rng)
  written = rng.next() & word.low_bits(secret.shape().data_bits)
  for i in 0..64 {
    expect secret.read_back(written, Fault { data: bit(i), checks: 0 }) == written
  }

  for i in 0..8 {
    expect secret.read_back(written, Fault { data: 0, checks: u8(1) << i }) == written
  }
}

test "only charged cells leak: none of them at 0%, and all at 100%" (seed: u32, leak: Percent) {
  var rng = random.new(seed)
  secret = some_code(edit rng)
  written = rng.next() & word.low_bits(secret.shape().data_bits)
  var leaky = Chip(secret, leak, rng), sound = Chip(secret, 0, rng), dead = Chip(secret, 100, rng)
  expect secret.can_leak(written, leaky.draw_fault(written))
  expect sound.draw_fault(written) == Fault { data: 0, checks: 0 }
  expect dead.draw_fault(written) == Fault { data: written, checks: secret.checks(written) }
}

test "cells leak about as often as they're set to" {
  var rng = random.new(1), leaks = 0
  for _ in 0..1000 {
    leaks += leaked_cells(word.low_bits(50), 30, edit rng).count_ones()
  }

  expect 14_600 < leaks < 15_400  // That's four standard deviations either way.
}
