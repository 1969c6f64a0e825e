test "transposing swaps channels with the frames of each run" (tile: Tile) {
  swapped = transposed(tile)
  for channel in 0..run {
    for frame in 0..lanes {
      expect swapped[frame % run][frame / run * run + channel] == tile[channel][frame]
    }
  }
}

test "transposing runs swaps them with their vectors" (vectors: [Vector; 4]) {
  swapped = runs_transposed(vectors)
  for i in 0..4 {
    for lane in 0..lanes {
      expect swapped[lane / run][i * run + lane % run] == vectors[i][lane]
    }
  }
}
