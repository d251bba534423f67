// A control panel that checks the server's replies against README.md. It knows only the vehicle
// that it described and the text of each poll, and from those it draws its own maps.
import ./geometry { Block, Span }
import ./surface { Face }
import ./vehicle { Fitting }

pub data Reading { bank: Text, slot: Int, extension: Int, pressure: Int, is_jetting: Bool }

pub data Poll {
  state: Text,
  x: Int,
  y: Int,
  arch: Int,
  brushes: List<Reading>,
  cells: Text,
  faults: List<Text> = [],
  collisions: List<Text> = [],
}

fn number(word: Str) -> Int { word.to_int() else panic("{word} isn't a number") }

pub fn read_poll(reply: Str) -> Poll {
  var poll = Poll { state: "", x: 0, y: 0, arch: 0, brushes: [], cells: "" }
  for line in reply.lines() {
    match line.words().list() {
      ["state", state] => poll.state = state
      ["vehicle", _, x, y] => (poll.x, poll.y) = (number(x), number(y))
      ["arch", x] => poll.arch = number(x)
      ["brush", bank, slot, extension, pressure, jet] => poll.brushes.push(Reading {
        bank,
        slot: number(slot),
        extension: number(extension),
        pressure: number(pressure),
        is_jetting: jet == "on",
      })
      ["fault", ..] => poll.faults.push(line)
      ["cells", ..] => poll.cells = line
      ["collision", ..] => poll.collisions.push(line)
      else => expect line == "ok"
    }
  }

  expect poll.brushes.size == 24
  poll
}

pub fn Poll.extensions(self) -> List<Int> { @brushes.map(brush => brush.extension) }

pub fn Poll.has_struck(self, brush: Reading, kind: Str) -> Bool {
  @faults.has("fault {brush.bank} {brush.slot} {kind}")
}

// The space from a brush's mounting out to `distance`, in the vehicle's frame.
fn Poll.space(self, brush: Reading, distance: Int) -> Block {
  x = Span(@arch - @x - 100, @arch - @x + 100)
  slot = Span(500 * brush.slot, 500 * brush.slot + 500)
  match brush.bank[..] {
    "left" => Block { x, y: Span(-2500 - @y, distance - 2500 - @y), z: slot }
    "right" => Block { x, y: Span(2500 - distance - @y, 2500 - @y), z: slot }
    else => Block {
      x: x.shifted(-200),
      y: slot.shifted(-1500 - @y),
      z: Span(5000 - distance, 5000),
    }
  }
}

// One character of a map. `spot` is the millimeter of the body that it stands for.
data Square { face: Face, spot: Block?, is_hidden: Bool, symbol: Char }

pub type Panel {
  body: List<Block>,
  fittings: List<Fitting>,
  maps: List<List<List<Square>>>,
  brush_spaces: List<Block> = [],  // wherever a brush was as a move ended, in the vehicle's frame
}

// The middles of the squares that it takes to get from 0 to `size`.
fn middles(size: Int) -> List<Span> {
  List.filled_by(size.ceil_div(100), square => Span(100 * square + 49, 100 * square + 50))
}

pub fn Panel.new(body: [Block], fittings: [Fitting]) -> Panel {
  along = middles(body.map(block => block.x.high).max() else 0)
  downward = middles(body.map(block => block.z.high).max() else 0).reversed()
  right_half = middles(body.map(block => block.y.high).max() else 0)
  rightward = right_half.reversed().map(middle => middle.mirrored()) + right_half
  maps = Face.all.map(face => {
    (rows, columns) = match face {
      :left | :right => (downward, along)
      :top => (rightward.reversed(), along)
      :front | :rear => (downward, rightward)
    }

    rows.map(row => columns.map(column => look(body, fittings, face, column, row)))
  })

  Panel { body, fittings, maps }
}

// Looks straight at one square of a face.
fn look(body: [Block], fittings: [Fitting], face: Face, column: Span, row: Span) -> Square {
  line = sight_line(face, column, row, Span(-30_000, 30_000))
  depth = body
      .filter(block => block.overlaps(line))
      .map(block => match face {
        :left => block.y.low
        :right => -block.y.high
        :top => -block.z.high
        :front => block.x.low
        :rear => -block.x.high
      })
      .min()
    else return Square { face, spot: none, is_hidden: false, symbol: '.' }

  spot = sight_line(face, column, row, Span(depth, depth + 1))
  in_front = sight_line(face, column, row, Span(depth - 1500, depth))
  outward = if spot.y.low < 0 {
    Span(spot.y.low - 1500, spot.y.low)
  } else {
    Span(spot.y.high, spot.y.high + 1500)
  }

  spot_and_air = sight_line(face, column, row, Span(depth - 1, depth + 1))
  jet_path = if face is :front | :rear { Block { ..spot_and_air, y: outward } } else { in_front }
  is_hidden = fittings.any(it => it.block.overlaps(in_front) or it.block.overlaps(jet_path))
  Square { face, spot, is_hidden, symbol: 'X' }
}

fn sight_line(face: Face, column: Span, row: Span, depth: Span) -> Block {
  match face {
    :left => Block { x: column, y: depth, z: row }
    :right => Block { x: column, y: depth.mirrored(), z: row }
    :top => Block { x: column, y: row, z: depth.mirrored() }
    :front => Block { x: depth, y: column, z: row }
    :rear => Block { x: depth.mirrored(), y: column, z: row }
  }
}

// Checks one tick of a scan or a wash, and marks what it washed.
pub fn Panel.watch(edit self, before: Poll, poll: Poll) {
  expect poll.collisions == @collision_lines()
  for index, brush in poll.brushes {
    expect (brush.extension - before.brushes[index].extension).abs() <= 200
    expect poll.state == "washing" or (brush.extension == 0 and not brush.is_jetting)

    space = poll.space(brush, brush.extension)
    expect not @fittings.any(fitting => fitting.block.grown(clearance(fitting)).overlaps(space))

    // The bristles are pressed in by as far as the brush would have to draw back to be free.
    squeeze = brush.pressure / 50
    expect brush.pressure == 50 * squeeze and 0 <= squeeze <= 60
    expect not @meets_body(poll.space(brush, brush.extension - squeeze))
    expect squeeze == 0 or @meets_body(poll.space(brush, brush.extension - squeeze + 1))
  }

  if poll.state == "washing" { @mark(poll) }
}

// Checks the poll that comes right after a move.
pub fn Panel.watch_move(edit self, poll: Poll) {
  for brush in poll.brushes {
    if brush.extension > 0 { @brush_spaces.push(poll.space(brush, brush.extension)) }
  }

  expect poll.collisions == @collision_lines()
}

pub fn Panel.collision_lines(self) -> List<Text> {
  var lines = List<Text>()
  for index, fitting in @fittings {
    if @brush_spaces.any(space => space.overlaps(fitting.block.grown(clearance(fitting)))) {
      how = if @brush_spaces.any(space => space.overlaps(fitting.block)) { "hit" } else { "near" }
      lines.push("collision {index + 1} {fitting.kind.name} {how}")
    }
  }

  lines
}

pub fn clearance(fitting: Fitting) -> Int {
  match fitting.kind {
    :mirror => 150
    :beacon => 100
    :hose => 300
  }
}

fn Panel.meets_body(self, space: Block) -> Bool { @body.any(block => block.overlaps(space)) }

fn Panel.mark(edit self, poll: Poll) {
  var jets = List.filled(24, false)
  under_arch = Span(poll.arch - poll.x - 300, poll.arch - poll.x + 100)
  for edit rows in @maps {
    for edit row in rows {
      for edit square in row {
        spot = square.spot else continue
        if under_arch.has(spot.x.low) { square.wash(spot, poll, edit jets) }
      }
    }
  }

  expect poll.brushes.map(brush => brush.is_jetting) == jets
}

fn Square.wash(edit self, spot: Block, poll: Poll, edit jets: List<Bool>) {
  is_end = @face is :front | :rear
  bank = if not is_end { @face.name } else if spot.y.low < 0 { "left" } else { "right" }
  for index, brush in poll.brushes {
    if brush.bank != bank or @symbol == '#' { continue }

    spray = poll.space(brush, brush.extension + 1500)
    if not is_end and poll.space(brush, brush.extension).encloses(spot) {
      @symbol = '#'
    } else if spray.encloses(spot)
        and spot.x.low < spray.x.low + 100
        and not @is_hidden
        and not poll.has_struck(brush, "clog") {
      @symbol = '~'
      jets[index] = true
    }
  }
}

// The replies to `map left`, `map right`, `map top`, `map front` and `map rear`.
pub fn Panel.map_replies(self) -> Text {
  var replies = ""
  for index, rows in @maps {
    replies.add("map {Face.all[index].name} {rows[0].size} {rows.size}\n")
    for row in rows {
      for square in row { replies.push_char(square.symbol) }
      replies.add("\n")
    }

    replies.add("ok\n")
  }

  replies
}

pub fn Panel.cells_line(self) -> Text {
  maps = @map_replies()
  "cells brushed {maps.count("#")} jetted {maps.count("~")} missed {maps.count("X")}"
}
