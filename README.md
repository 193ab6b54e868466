# Pictures From One Thread

A Stet package that turns a picture into instructions for winding thread between pegs.
