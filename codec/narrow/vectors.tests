test "transposing swaps channels with the frames of each run" (tile: Tile) {
  swapped = transposed(tile)
  for channel in 0..run {
    for frame in 0..lanes {
      expect swapped[frame % run][frame / run * run + channel] == tile[channel][frame]
    }
  }
}
