test "a store's steps add up over all of its searches" with Effort = Quota { steps: 10 } {
  Effort.spend(1, 4)
  Effort.start_picking()
  Effort.start_swapping()
  Effort.spend(2, 6)
  expect Effort.spend(3, 1) fails TooTangled { offer: 3 }
}

test "each search for a set gets 100,000 tangled picks" {
  for _ in 0..2 {
    Effort.start_picking()
    for _ in 0..100_000 { Effort.count_tangled_pick(1) }
    expect Effort.count_tangled_pick(2) fails TooTangled { offer: 2 }
  }
}

test "each search among equal offers gets 5,000 swaps, however many sets it searches for" {
  for _ in 0..2 {
    Effort.start_swapping()
    for _ in 0..5_000 {
      Effort.count_swap(1)
      Effort.start_picking()
    }

    expect Effort.count_swap(2) fails TooTangled { offer: 2 }
  }
}
