// What the tests of several modules share.
import ./grid { Cell }
import ./paths { Stop }

// Returns a stop with no wait at each of these cells.
pub fn stops_at(cells: [Cell]) -> List<Stop> { cells.map(cell => Stop { cell }) }
