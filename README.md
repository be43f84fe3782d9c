# screendiff
Compares two grids of styled cells, and returns a short run of escape sequences that turns one into the other on a terminal.
