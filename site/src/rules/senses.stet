// What there is to notice about a creature. Each sense is a flat chart, on which a bare crab is at
// the middle, and creatures that seem alike are close together.

// The last four columns say what lies toward each edge of the sense's chart.
pub table Sense | left: Str | right: Str | down: Str | up: Str {
  color         | "green"   | "red"      | "blue"    | "gold"
  outline       | "smooth"  | "spiky"    | "wide"    | "tall"
  smell         | "rank"    | "sweet"    | "minty"   | "smoky"
}

// A chart reaches this far from its middle in each direction.
pub const chart_reach = 5

pub type Coordinate = Int where -chart_reach <= it <= chart_reach
pub data Point { x: Coordinate, y: Coordinate }

pub fn point(x: Coordinate, y: Coordinate) -> Point { Point { x, y } }

// This is the square of the straight distance, which ranks points in the same order.
pub fn distance(a: Point, b: Point) -> Int { (a.x - b.x) * (a.x - b.x) + (a.y - b.y) * (a.y - b.y) }
