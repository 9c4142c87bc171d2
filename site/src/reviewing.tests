// Steps that the tests of reviewing rows share.
import ./entry { Entry }
import ./intake { Line }

// The entries that would change the board.
pub fn changes(lines: [Line]) -> List<Entry> { lines.filter_map(line => line.effect.change()) }
