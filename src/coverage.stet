// What has been done to each of a vehicle's surface cells.
import ./arch { Bank, Brush, Jets, Pose, Position }
import ./safety { is_within }
import ./surface { Cell }

const every_brush: List<Brush> = List.filled_by(arch.brush_count, brush => brush)

// A cell is missed until something washes it.
pub table Mark | symbol: u8 {
  brushed      | '#'
  jetted       | '~'
  missed       | 'X'
}

pub type Coverage { pub readonly cells: Frozen<List<Cell>>, pub readonly marks: List<Mark> }
  // Every cell has exactly one mark.
  claim @marks.size == @cells.value.size

pub fn Coverage.new(take cells: Frozen<List<Cell>>) -> Coverage {
  claim result.marks.all(mark => mark is :missed)

  Coverage { marks: List.filled(cells.value.size, Mark.missed), cells }
}

spec fn is_earned(mark: Mark, cell: Cell, pose: Pose, position: Position) -> Bool {
  match mark {
    :brushed => any brush in 0..24 {
      is_within(pose.extensions[brush], cell.center, position, brush, pose.station)
    }
    :jetted => not cell.is_shielded and any brush in 0..24 {
      is_within(pose.extensions[brush] + 1500, cell.center, position, brush, pose.station)
    }
    :missed => false
  }
}

// Marks what the brushes touch in this pose, and jets what they've passed without touching. Returns
// the jets that were used.
pub fn Coverage.wash(edit self, pose: Pose, position: Position) -> Jets {
  claim @cells == old @cells
  claim every index, mark in @marks {
    mark == (old @marks)[index] or is_earned(mark, @cells.value[index], pose, position)
  }

  var jets = arch.jets_off
  stretch = pose.stretch(position)
  for index, cell in @cells.value {
    if not stretch.has(cell.center.x) or @marks[index] is :brushed { continue }

    if every_brush.any(brush => touches(brush, pose, position, cell)) {
      @marks[index] = :brushed
    } else if every_brush.first_where(brush => can_jet(brush, pose, position, cell))
        is some(brush) {
      @marks[index] = :jetted
      jets[brush] = true
    }
  }

  jets
}

// No brush faces the front or the rear, so each side's jets wash their own half of those.
fn bank_for(cell: Cell) -> Bank {
  match cell.face {
    :left => :left
    :right => :right
    :top => :top
    :front | :rear => if cell.center.y < 0 { :left } else { :right }
  }
}

fn touches(brush: Brush, pose: Pose, position: Position, cell: Cell) -> Bool {
  cell.face is :left | :right | :top
    and arch.bank_of(brush) == bank_for(cell)
    and pose.block_of(brush, position).has(cell.center)
}

// A jet covers its brush's trailing half, where the brush has had its last chance at a cell.
fn can_jet(brush: Brush, pose: Pose, position: Position, cell: Cell) -> Bool {
  if cell.is_shielded or arch.bank_of(brush) != bank_for(cell) { return false }

  spray = arch.brush_block(brush, pose.station, pose.extensions[brush] + arch.jet_range, position)
  spray.has(cell.center) and cell.center.x < spray.x.low + arch.station_spacing
}

pub data Tally { brushed: Int, jetted: Int, missed: Int }

pub fn Coverage.tally(self) -> Tally {
  // No cell is left out, or counted twice.
  claim result.brushed + result.jetted + result.missed == @cells.value.size

  Tally {
    brushed: @marks.count(mark => mark is :brushed),
    jetted: @marks.count(mark => mark is :jetted),
    missed: @marks.count(mark => mark is :missed),
  }
}
