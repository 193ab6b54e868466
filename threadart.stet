// Turns a picture into instructions for winding thread between pegs.

pub module

import ./pegs
import ./picture

pub type Coordinate = pegs.Coordinate
pub type Distance = pegs.Distance
pub type Count = pegs.Count
pub type Peg = pegs.Peg

pub type CellSize = picture.CellSize
pub type Grid = picture.Grid
pub type Picture = picture.Picture
pub type PictureError = picture.PictureError
