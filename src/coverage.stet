// What has been done to each of a vehicle's surface cells.
import ./arch { Bank, Brush, Jets, Pose, Position }
import ./fault { Faults }
import ./safety { are_clogged_off, brush_reaches, jet_reaches }
import ./surface { Cell }

const every_brush: List<Brush> = List.filled_by(arch.brush_count, brush => brush)

// A cell is missed until something washes it.
pub table Mark | symbol: u8 {
  brushed      | '#'
  jetted       | '~'
  missed       | 'X'
}

pub type Coverage { pub readonly cells: Frozen<List<Cell>>, pub readonly marks: List<Mark> }
  // Every cell has exactly one mark.
  claim @marks.size == @cells.value.size

pub fn Coverage.new(take cells: Frozen<List<Cell>>) -> Coverage {
  claim result.marks.all(mark => mark is :missed)

  Coverage { marks: List.filled(cells.value.size, Mark.missed), cells }
}

// A cell's mark stays, or gets better because of what the machine is doing in this pose.
pub spec fn is_earned(
  before: Mark,
  mark: Mark,
  cell: Cell,
  pose: Pose,
  jets: Jets,
  position: Position,
  faults: Faults,
) -> Bool {
  mark == before or match mark {
    :brushed => any brush in 0..24 { brush_reaches(brush, cell, pose, position) }
    :jetted => before is :missed and any brush in 0..24 {
      jets[brush] and not faults.is_clogged(brush) and jet_reaches(brush, cell, pose, position)
    }
    :missed => false
  }
}

pub spec fn Coverage.is_earned_since(
  self,
  before: Coverage,
  pose: Pose,
  jets: Jets,
  position: Position,
  faults: Faults,
) -> Bool {
  @cells == before.cells and every index, mark in @marks {
    is_earned(before.marks[index], mark, @cells.value[index], pose, jets, position, faults)
  }
}

// What a brush is on is brushed, and what a jet reaches isn't missed, unless it's clogged.
spec fn is_washed(mark: Mark, cell: Cell, pose: Pose, position: Position, faults: Faults) -> Bool {
  every brush in 0..24 {
    (mark is :brushed or not brush_reaches(brush, cell, pose, position))
      and (mark is not :missed
        or faults.is_clogged(brush)
        or not jet_reaches(brush, cell, pose, position))
  }
}

pub spec fn Coverage.is_washed_at(self, pose: Pose, position: Position, faults: Faults) -> Bool {
  every index, mark in @marks { is_washed(mark, @cells.value[index], pose, position, faults) }
}

// Marks what the brushes touch in this pose, and jets what they've passed without touching. Returns
// the jets that were used.
pub fn Coverage.wash(edit self, pose: Pose, position: Position, faults: Faults) -> Jets {
  claim @is_earned_since(old self, pose, result, position, faults)
  claim @is_washed_at(pose, position, faults)
  claim are_clogged_off(result, faults)

  var jets = arch.jets_off
  stretch = pose.stretch(position)
  for index, cell in @cells.value {
    invariant every done in 0..index {
      is_washed(@marks[done], @cells.value[done], pose, position, faults)
    }

    if not stretch.has(cell.center.x) or @marks[index] is :brushed { continue }

    if every_brush.any(brush => touches(brush, pose, position, cell)) {
      @marks[index] = :brushed
    } else if every_brush.first_where(brush => can_jet(brush, pose, position, cell, faults))
        is some(brush) {
      @marks[index] = :jetted
      jets[brush] = true
    }
  }

  jets
}

// No brush faces the front or the rear, so each side's jets wash their own half of those.
fn bank_for(cell: Cell) -> Bank {
  match cell.face {
    :left => :left
    :right => :right
    :top => :top
    :front | :rear => if cell.center.y < 0 { :left } else { :right }
  }
}

fn touches(brush: Brush, pose: Pose, position: Position, cell: Cell) -> Bool {
  cell.face is :left | :right | :top
    and arch.bank_of(brush) == bank_for(cell)
    and pose.block_of(brush, position).has(cell.center)
}

// A jet covers its brush's trailing half, where the brush has had its last chance at a cell.
fn can_jet(brush: Brush, pose: Pose, position: Position, cell: Cell, faults: Faults) -> Bool {
  if cell.is_shielded or arch.bank_of(brush) != bank_for(cell) { return false }

  spray = arch.brush_block(brush, pose.station, pose.extensions[brush] + arch.jet_range, position)
  spray.has(cell.center)
    and cell.center.x < spray.x.low + arch.station_spacing
    and not faults.is_clogged(brush)
}

pub data Tally { brushed: Int, jetted: Int, missed: Int }

pub fn Coverage.tally(self) -> Tally {
  // No cell is left out, or counted twice.
  claim result.brushed + result.jetted + result.missed == @cells.value.size
  claim result.brushed == @marks.count_of(:brushed) and result.jetted == @marks.count_of(:jetted)

  Tally {
    brushed: @marks.count(mark => mark is :brushed),
    jetted: @marks.count(mark => mark is :jetted),
    missed: @marks.count(mark => mark is :missed),
  }
}
