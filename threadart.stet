// Turns a picture into instructions for winding thread between pegs.

pub module

import ./pegs

pub type Coordinate = pegs.Coordinate
pub type Distance = pegs.Distance
pub type Count = pegs.Count
pub type Peg = pegs.Peg
