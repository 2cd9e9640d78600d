// Makes up a country for each seed, which joins up at the chart's edges.
import math { tau }
import extra/perlin
import ./chart { Chart, Height }
import ./grid { Square, columns, rows }

// How many squares are at each height or below it. Every chart has the same broad lowlands, where
// a sounding says little, and the same few summits, where it says a lot.
const squares_up_to = [216, 366, 496, 606, 696, 762, 810, 840, 857, 864]

pub fn chart_for(seed: u64) -> Chart {
  var heights = List<Height>.filled(columns * rows, 0)
  for rank, square in grid.all_squares().sorted_by(square => elevation(seed, square)) {
    heights[square.index()] = squares_up_to.partition_point(count => count <= rank)
  }

  Chart.of(square => heights[square.index()])
}

// Broad continents, with ridges where a second noise crosses zero.
fn elevation(seed: u64, square: Square) -> F64 {
  land = wrapped(perlin.Noise { grid_spacing: 17.0, seed, octaves: 3, gain: 0.52 }, square)
  ridge = 1.0 - wrapped(perlin.Noise { grid_spacing: 15.0, seed: ~seed }, square).abs()
  land + 0.3 * ridge * ridge
}

// Samples the noise on a doughnut's surface, so that opposite edges of the chart meet.
fn wrapped(noise: perlin.Noise, square: Square) -> F64 {
  around = tau * F64(square.column) / F64(columns)
  through = tau * F64(square.row) / F64(rows)
  tube = F64(rows) / tau
  radius = F64(columns) / tau + 0.5 * tube * through.cos()
  noise.sample_3d(radius * around.cos(), radius * around.sin(), tube * through.sin())
}
