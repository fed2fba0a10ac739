import sim

test "holds sizes of over 32 bits, and drops any stretch of them" (steps: List<(u8, u32)>) {
  var sizes: List<Size> = [0], rising = Rising.from(0)
  for (high, low) in steps {
    rising.extend(rising.last(), [0, (Int(high % 3) << 32) + low])
    sizes.extend([sizes[sizes.size - 1], sizes[sizes.size - 1] + (Int(high % 3) << 32) + low])
  }

  start = Sim.below(sizes.size)
  stretch = Stretch { start, end: start + 1 + Sim.below(sizes.size - start) }
  rising.keep_firsts([stretch])
  sizes.remove_range(start + 1, stretch.end)
  expect List.filled_by(rising.count(), i => rising.at(i)) == sizes
}
