// The panels that the creases divide the sheet into, and their faces.
import ./geometry { Axis, Point, Rect, Span }
import ./sheet { Sheet, Side }

// The strips run from 0 to `length` in order, with no gap or overlap, and none is empty.
spec fn tiles(strips: [Span], length: Int) -> Bool {
  strips.size > 0
    and strips[0].start == 0
    and strips[strips.size - 1].end == length
    and (every strip in strips { 0 <= strip.start < strip.end <= length })
    and (every i in 1..strips.size { strips[i - 1].end == strips[i].start })
    and (every i in 0..strips.size {
      every j in i + 1..strips.size { strips[i].end <= strips[j].start }
    })
}

// A strip starts at each crease, and nowhere else but the sheet's edge.
spec fn is_divided_at(strips: [Span], creases: [Int], length: Int) -> Bool {
  (every crease in creases {
    if 0 < crease < length {
      any strip in strips { strip.start == crease }
    }
  }) and (every strip in strips { strip.start == 0 or creases.has(strip.start) })
}

pub type Panels {
  pub readonly sheet: Sheet,
  pub readonly columns: List<Span>,
  pub readonly rows: List<Span>,
}
  claim tiles(@columns, @sheet.length(:x)) and tiles(@rows, @sheet.length(:y))

  // The widths add up to the sheet, and so do the heights.
  claim @columns.sum(column => column.end - column.start) == @sheet.length(:x)
  claim @rows.sum(row => row.end - row.start) == @sheet.length(:y)

// One side of one panel. Columns are counted from the left of the front, for both sides.
pub data Face { side: Side, column: Size, row: Size }

pub fn Face.reverse(self) -> Face { Face { ..self, side: @side.other() } }

// The creases may be in any order, and may include repeats and the sheet's own edges.
pub fn Panels.new(sheet: Sheet, x_creases: [Int], y_creases: [Int]) -> Panels {
  claim result.sheet == sheet
  claim is_divided_at(result.columns, x_creases, sheet.length(:x))
  claim is_divided_at(result.rows, y_creases, sheet.length(:y))

  Panels {
    sheet,
    columns: strips_between(x_creases, sheet.length(:x)),
    rows: strips_between(y_creases, sheet.length(:y)),
  }
}

fn strips_between(creases: [Int], length: Int) -> List<Span> {
  require length > 0
  claim tiles(result, length) and is_divided_at(result, creases, length)
  claim result.sum(strip => strip.end - strip.start) == length

  var strips = List<Span>(), start = 0
  in_order = creases.sorted()
  for done, crease in in_order {
    invariant start == 0 or in_order[..done].has(start)
    invariant every earlier in in_order[..done] {
      if 0 < earlier < length {
        earlier == start or any strip in strips { strip.start == earlier }
      }
    }

    invariant 0 <= start < length and strips.sum(strip => strip.end - strip.start) == start

    if start < crease < length {
      strips.push(Span { start, end: crease })
      start = crease
    }
  }

  strips.push(Span { start, end: length })
  strips
}

pub fn Panels.strips(self, axis: Axis) -> [Span] {
  if axis is :x { @columns } else { @rows }
}

// Lists the front's faces row by row, and then the back's.
pub fn Panels.faces(self) -> List<Face> {
  var faces = List<Face>()
  for side in Side.all {
    for row in 0..@rows.size {
      for column in 0..@columns.size { faces.push(Face { side, column, row }) }
    }
  }

  faces
}

pub fn Panels.area(self, face: Face) -> Rect {
  Rect { x: @columns[face.column], y: @rows[face.row] }
}

// Returns the area of each panel that has some of this area.
pub fn Panels.areas_under(self, area: Rect) -> List<Rect> {
  rows = @rows.filter(row => row.overlaps(area.y))
  @columns.filter(column => column.overlaps(area.x)).flat_map(x => rows.map(y => Rect { x, y }))
}

pub fn Panels.face_at(self, side: Side, point: Point) -> Face? {
  column = try @columns.find_where(strip => strip.has(point.x))
  row = try @rows.find_where(strip => strip.has(point.y))
  Face { side, column, row }
}

// The two faces of a panel share its number, so B3 is the reverse of F3.
pub fn Panels.name(self, face: Face) -> Text {
  letter = if face.side is :front { "F" } else { "B" }
  "{letter}{face.row * @columns.size + face.column + 1}"
}

spec fn Panels.has(self, face: Face) -> Bool {
  face.column < @columns.size and face.row < @rows.size
}

// Holding the printed sheet up to the light, some of one face shows through the other. This is
// worked out from the two pages, where the left of one is behind the right of the other.
spec fn shows_through(one: Rect, other: Rect, page_width: Int) -> Bool {
  one.x.start < page_width - other.x.start
    and page_width - other.x.end < one.x.end
    and one.y.start < other.y.end
    and other.y.start < one.y.end
}

// Of all the faces on the other side, a face's reverse is the only one that prints behind it, and
// it covers the same paper exactly.
pub proof fn has_exactly_one_reverse(panels: Panels, face: Face, other: Face) {
  require panels.has(face), panels.has(other), other.side != face.side

  spec width = panels.sheet.length(:x)
  spec printed = panels.sheet.to_page(face.side).apply(panels.area(face))
  spec behind = panels.sheet.to_page(other.side).apply(panels.area(other))

  claim panels.has(face.reverse()) and face.reverse().side != face.side
  claim face.reverse().reverse() == face
  claim shows_through(printed, behind, width) == (other == face.reverse())
  claim if other == face.reverse() {
    behind.y == printed.y
      and behind.x.start == width - printed.x.end
      and behind.x.end == width - printed.x.start
  }
}
