import random

test "a sum's bound holds for every order of its numbers" (seed: u32) {
  var rng = random.new(seed)
  var numbers = List.filled_by(rng.between(1, 12), _ => rng.float().ldexp(rng.between(-3, 3)))
  bound = in_any_order(numbers.sum(), numbers.size)
  for _ in 0..20 {
    rng.shuffle(edit numbers)
    expect numbers.sum() <= bound
  }
}

test "a sum that rounds down still bounds the order that rounds up" {
  small = F64.epsilon() / 2.0
  expect 1.0 + small + small < small + small + 1.0
  expect in_any_order(1.0 + small + small, 3) >= small + small + 1.0
}
