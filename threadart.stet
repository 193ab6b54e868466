// Turns a picture into instructions for winding thread between pegs.

pub module

import ./board { Board }
import ./extend { extend_threads }
import ./pegs
import ./picture
import ./plan

pub type Coordinate = pegs.Coordinate
pub type Distance = pegs.Distance
pub type Count = pegs.Count
pub type Peg = pegs.Peg
pub type Spool = board.Spool

pub type CellSize = picture.CellSize
pub type Grid = picture.Grid
pub type Picture = picture.Picture
pub type PictureError = picture.PictureError

pub type Plan = plan.Plan
pub type Winding = plan.Winding
pub type Stop = extend.Stop

// Works out how to wind the spools, in the order given, so that they look like the picture.
pub fn wind(picture: Picture, pegs: [Peg], spools: [Spool]) -> Plan {
  var board = Board(picture, pegs, spools)
  stops = extend_threads(edit board)
  Plan {
    windings: List.filled_by(spools.size, i => {
      Winding { pegs: board.threads[i].route, length: board.threads[i].length, stop: stops[i] }
    }),
    preview: board.canvas.shades(),
    error: board.canvas.error,
    errors: board.errors,
  }
}
