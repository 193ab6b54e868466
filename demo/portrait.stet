// Paints a face from soft ellipses, to stand in for a photograph.

import threadart { Grid, Picture }

// Positions and radii are fractions of the picture's side.
data Blob { x: F64, y: F64, x_radius: F64, y_radius: F64, shade: F64, softness: F64 = 0.1 }

// The left half, from back to front. The right half mirrors it.
const blobs: List<Blob> = [
  Blob { x: 0.5, y: 0.50, x_radius: 0.33, y_radius: 0.41, shade: 30.0 },  // Hair
  Blob { x: 0.5, y: 1.05, x_radius: 0.42, y_radius: 0.20, shade: 70.0 },  // Shoulders
  Blob { x: 0.5, y: 0.80, x_radius: 0.10, y_radius: 0.17, shade: 115.0 },  // Neck
  Blob { x: 0.5, y: 0.52, x_radius: 0.225, y_radius: 0.30, shade: 120.0, softness: 0.05 },  // Face
  Blob { x: 0.5, y: 0.50, x_radius: 0.20, y_radius: 0.28, shade: 165.0, softness: 0.4 },
  Blob { x: 0.38, y: 0.25, x_radius: 0.125, y_radius: 0.085, shade: 30.0 },  // Fringe
  Blob { x: 0.40, y: 0.405, x_radius: 0.07, y_radius: 0.028, shade: 10.0, softness: 0.2 },  // Brow
  Blob { x: 0.405, y: 0.425, x_radius: 0.075, y_radius: 0.028, shade: 150.0, softness: 0.2 },
  Blob { x: 0.405, y: 0.465, x_radius: 0.062, y_radius: 0.033, shade: 30.0, softness: 0.2 },  // Eye
  Blob { x: 0.405, y: 0.472, x_radius: 0.05, y_radius: 0.023, shade: 240.0, softness: 0.2 },
  Blob { x: 0.41, y: 0.467, x_radius: 0.025, y_radius: 0.027, shade: 10.0, softness: 0.2 },
  Blob { x: 0.465, y: 0.55, x_radius: 0.016, y_radius: 0.07, shade: 105.0, softness: 0.9 },  // Nose
  Blob { x: 0.475, y: 0.605, x_radius: 0.022, y_radius: 0.012, shade: 30.0, softness: 0.6 },
  Blob { x: 0.5, y: 0.685, x_radius: 0.085, y_radius: 0.04, shade: 30.0, softness: 0.25 },  // Lips
  Blob { x: 0.5, y: 0.648, x_radius: 0.10, y_radius: 0.026, shade: 165.0, softness: 0.25 },
]

const face = Blob { x: 0.5, y: 0.53, x_radius: 0.25, y_radius: 0.32, shade: 0.0, softness: 0.4 }

// 1 inside the blob, fading to 0 at its edge.
fn Blob.cover(self, x: F64, y: F64) -> F64 {
  distance = ((min(x, 1.0 - x) - @x) / @x_radius).hypot((y - @y) / @y_radius)
  ((1.0 - distance) / @softness).clamp(0.0, 1.0)
}

fn shade_at(x: F64, y: F64) -> F64 {
  var shade = 165.0
  for blob in blobs { shade += (blob.shade - shade) * blob.cover(x, y) }
  shade
}

// No thread can reach outside the ring, so the corners don't matter at all.
fn even_importance_at(x: F64, y: F64) -> F64 {
  if (x - 0.5).hypot(y - 0.5) > 0.5 { 0.0 } else { 1.0 }
}

// The face matters most.
fn importance_at(x: F64, y: F64) -> F64 {
  even_importance_at(x, y) * (1.0 + 3.0 * face.cover(x, y))
}

pub fn portrait(grid: Grid) -> Picture {
  Picture(grid, sample(grid, shade_at), sample(grid, importance_at))
}

// The same face, half as bright again, with nothing to favor the face over the background.
pub fn bright_portrait(grid: Grid) -> Picture {
  shades = sample(grid, shade_at).map(shade => u8(min(Int(shade) * 3 / 2, 255)))
  Picture(grid, shades, sample(grid, even_importance_at))
}

fn sample(grid: Grid, value_at: fn(F64, F64) -> F64) -> List<u8> {
  List.filled_by(grid.columns * grid.rows, cell => {
    x = (F64(cell % grid.columns) + 0.5) / F64(grid.columns)
    y = (F64(cell / grid.columns) + 0.5) / F64(grid.rows)
    u8(value_at(x, y).round().to_int_clamped(0, 255))
  })
}
