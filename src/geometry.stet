// Blocks in a vehicle's own frame, in millimeters: x runs back from its nose, y runs to the right
// from its center line, and z runs up from the floor.

// From `low` up to, but not including, `high`.
pub data Span { low: Int, high: Int }

pub fn Span.new(low: Int, high: Int) -> Span { Span { low, high } }

pub fn Span.size(self) -> Int { @high - @low }

pub fn Span.mirrored(self) -> Span { Span(-@high, -@low) }

pub fn Span.shifted(self, distance: Int) -> Span { Span(@low + distance, @high + distance) }

pub fn Span.grown(self, margin: Int) -> Span { Span(@low - margin, @high + margin) }

pub fn Span.has(self, at: Int) -> Bool { @low <= at < @high }

pub fn Span.overlaps(self, other: Span) -> Bool { @low < other.high and other.low < @high }

pub fn Span.encloses(self, other: Span) -> Bool { @low <= other.low and other.high <= @high }

pub data Point { x: Int, y: Int, z: Int }

pub data Block { x: Span, y: Span, z: Span }

pub spec fn Block.is_solid(self) -> Bool {
  @x.low < @x.high and @y.low < @y.high and @z.low < @z.high
}

pub fn Block.grown(self, margin: Int) -> Block {
  Block { x: @x.grown(margin), y: @y.grown(margin), z: @z.grown(margin) }
}

pub fn Block.has(self, point: Point) -> Bool {
  @x.has(point.x) and @y.has(point.y) and @z.has(point.z)
}

pub fn Block.overlaps(self, other: Block) -> Bool {
  @x.overlaps(other.x) and @y.overlaps(other.y) and @z.overlaps(other.z)
}

pub fn Block.encloses(self, other: Block) -> Bool {
  @x.encloses(other.x) and @y.encloses(other.y) and @z.encloses(other.z)
}

expect Span(0, 10).encloses(Span(0, 10))
expect not Span(0, 10).encloses(Span(0, 11))
expect Span(0, 10).overlaps(Span(9, 20))
expect not Span(0, 10).overlaps(Span(10, 20))
