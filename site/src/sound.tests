test "the notes rise and move right from bin to bin, by an octave every five" {
  for bin in 1..bin_count {
    expect pitch_of(bin) > pitch_of(bin - 1) and pan_of(bin) > pan_of(bin - 1)
  }

  expect pitch_of(5).is_near(392.0, 0.001) and pan_of(8).is_near(0.0, 0.001)
}
