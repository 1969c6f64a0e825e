// Vectors of 32 values of 16 bits, and the ways in which tiles of them are rearranged.

pub const lanes = 32

// Unless a comment says otherwise, this is half a block of one channel.
pub type Vector = [i16; lanes]

// No value after a rotation is further from 0 than this, so the sum or difference of two fits too.
pub const narrow_limit = (1 << 14) - 1

pub spec fn is_narrow(value: Int) -> Bool { -narrow_limit <= value <= narrow_limit }

// A vector is four runs of eight lanes. Moving values within a run is cheap on every processor.
pub const run = 8

// Eight vectors. They start as eight channels, with eight frames in each run. Once they're
// transposed, run `r` of vector `i` has all eight channels of frame `8 * r + i`.
pub type Tile = [Vector; run]

pub const zeros: Vector = [0; lanes]

pub inline fn vector_of(value_at: fn(Int) -> i16) -> Vector {
  claim every lane in 0..lanes { result[lane] == value_at(lane) }

  var vector = [i16(0); lanes]
  for lane in 0..lanes { vector[lane] = value_at(lane) }
  vector
}

// An assignment would send the tile through the stack, where this stores it from its registers.
pub inline fn store_tile(tile: Tile, edit target: Tile) {
  claim target == tile

  for i in 0..run {
    for lane in 0..lanes { target[i][lane] = tile[i][lane] }
  }
}

// Swaps a tile's channels with the frames of each run. Doing it twice changes nothing.
pub inline fn transposed(tile: Tile) -> Tile {
  claim every i in 0..run {
    every lane in 0..lanes { result[i][lane] == tile[lane % run][lane / run * run + i] }
  }

  shuffled(shuffled(shuffled(tile)))
}

// Interleaves the first four vectors with the last four, within each run.
inline fn shuffled(tile: Tile) -> Tile {
  claim every i in 0..run {
    every lane in 0..lanes {
      result[i][lane] == tile[i / 2 + lane % 2 * 4][lane / run * run + i % 2 * 4 + lane % run / 2]
    }
  }

  var moved = [[i16(0); lanes]; run]
  for i in 0..run {
    for lane in 0..lanes {
      from = lane / run * run + i % 2 * 4 + lane % run / 2
      moved[i][lane] = if lane % 2 == 0 { tile[i / 2][from] } else { tile[i / 2 + 4][from] }
    }
  }

  moved
}

// Run `r` of vector `i` becomes run `i` of vector `r`.
pub inline fn runs_transposed(vectors: [Vector; 4]) -> [Vector; 4] {
  claim every i in 0..4 {
    every lane in 0..lanes { result[i][lane] == vectors[lane / run][i * run + lane % run] }
  }

  runs_dealt(runs_dealt(vectors))
}

// Deals the even runs into the first two vectors, and the odd ones into the others.
inline fn runs_dealt(vectors: [Vector; 4]) -> [Vector; 4] {
  claim every i in 0..4 {
    every lane in 0..lanes {
      result[i][lane]
        == vectors[i % 2 * 2 + lane / 16][(lane / run % 2 * 2 + i / 2) * run + lane % run]
    }
  }

  var moved = [[i16(0); lanes]; 4]
  for i in 0..4 {
    for lane in 0..lanes {
      from = (lane / run % 2 * 2 + i / 2) * run + lane % run
      moved[i][lane] = if lane < 2 * run {
        vectors[i % 2 * 2][from]
      } else {
        vectors[i % 2 * 2 + 1][from]
      }
    }
  }

  moved
}
