// The sheet of paper, and its two sides.
//
// A place on the sheet is measured from the top left corner of the front, whichever side it's on.
// So two things are back to back when their places overlap and their sides differ.
import ./geometry { Axis, Pose, Rect, Track }

pub table Paper | title: Str | short: Int | long: Int {
  a5            | "A5"       | 1480       | 2100
  a4            | "A4"       | 2100       | 2970
  a3            | "A3"       | 2970       | 4200
  letter        | "Letter"   | 2159       | 2794
  legal         | "Legal"    | 2159       | 3556
  tabloid       | "Tabloid"  | 2794       | 4318
}

pub type Orientation = landscape | portrait

pub type Side = front | back

pub fn Side.other(self) -> Side {
  if self is :front { :back } else { :front }
}

pub data Sheet { paper: Paper = :a4, orientation: Orientation = :landscape }

pub fn all_sheets() -> List<Sheet> {
  Paper.all.flat_map(paper => Orientation.all.map(orientation => Sheet { paper, orientation }))
}

pub fn Sheet.length(self, axis: Axis) -> Int {
  if (axis is :x) == (@orientation is :landscape) { @paper.long } else { @paper.short }
}

pub fn Sheet.area(self) -> Rect { Rect.at(0, 0, @length(:x), @length(:y)) }

pub fn Sheet.title(self) -> Text { "{@paper.title} {@orientation.name}" }

// Takes a place on the sheet to where it prints on that side's page. The back is printed as it
// looks when the sheet is turned over from left to right.
pub fn Sheet.to_page(self, side: Side) -> Pose {
  if side is :front {
    Pose {}
  } else {
    Pose { x: Track { offset: @length(:x), is_reversed: true } }
  }
}
