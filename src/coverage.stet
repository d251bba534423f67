// What has been done to each of a vehicle's surface cells.
import ./surface { Cell }

// A cell is missed until something washes it.
pub table Mark | symbol: u8 {
  brushed      | '#'
  jetted       | '~'
  missed       | 'X'
}

pub type Coverage { pub readonly cells: Frozen<List<Cell>>, pub readonly marks: List<Mark> }
  // Every cell has exactly one mark.
  claim @marks.size == @cells.value.size

pub fn Coverage.new(take cells: Frozen<List<Cell>>) -> Coverage {
  Coverage { marks: List.filled(cells.value.size, Mark.missed), cells }
}

pub data Tally { brushed: Int, jetted: Int, missed: Int }

pub fn Coverage.tally(self) -> Tally {
  // No cell is left out, or counted twice.
  claim result.brushed + result.jetted + result.missed == @cells.value.size

  Tally {
    brushed: @marks.count(mark => mark is :brushed),
    jetted: @marks.count(mark => mark is :jetted),
    missed: @marks.count(mark => mark is :missed),
  }
}
