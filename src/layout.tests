import random
import ./samples { french_fold, horizontal, letter_fold, parallel_fold, vertical, z_fold }
import ./slivers { Model, drawn_model }

fn Layout.names(self, faces: [Face]) -> Text { faces.map(face => @panels.name(face)).join(" ") }

fn outward(folds: [Fold]) -> Text {
  layout = Layout(Sheet {}, folds)
  layout.names(layout.outward_faces())
}

fn upside_down(folds: [Fold]) -> Text {
  layout = Layout(Sheet {}, folds)
  layout.names(layout.upside_down_faces())
}

test "the panels that face outward" {
  expect outward([]) == "F1 B1"
  expect outward(letter_fold()) == "B1 B2"
  expect outward(z_fold()) == "B1 F3"
  expect outward(french_fold()) == "B3 B4"
  expect outward([vertical(743, :first, :over), vertical(2228, :last, :over)]) == "B1 B3 B2"
}

test "a short cover leaves the panel under it showing, but a sliver doesn't count" {
  expect outward([vertical(1200, :first, :over)]) == "F2 B1 B2"
  expect outward([vertical(1460, :first, :over)]) == "B1 B2"
}

test "the panels that print upside down" {
  expect upside_down(letter_fold()) == ""
  expect upside_down([horizontal(1050, :first, :over)]) == "B1"
  expect upside_down([horizontal(1400, :last, :over), horizontal(700, :first, :over)]) == "B1 B3"
  expect upside_down(french_fold()) == "B1 B2"
}

test "a reader of a letter fold meets the cover, then the flap, then the spread" {
  layout = Layout(Sheet {}, letter_fold())
  seen = [2, 1, 0].map(stage => layout.names(layout.faces_in(View { stage })))
  expect seen == ["B1", "F1 B3", "F1 F2 F3"]
  expect layout.paper == Rect.at(0, 0, 2950, 2100)
}

test "a fold that can't be made is skipped" {
  layout = Layout(
    Sheet {},
    parallel_fold() + [vertical(743, :first, :over), horizontal(1050, :first, :over)],
  )
  expect layout.unmade_folds == [2] and layout.closed_stage() == 4
  expect layout.panels.columns.size == 4 and layout.panels.rows.size == 2
}

// A plain model, from the spec's idea of paper. It follows each 10 mm square by itself, with a
// height above the table, and knows nothing of leaves or poses.
data Square {
  column: Int,
  row: Int,
  x: Int,
  y: Int,
  height: Int = 0,
  side: Side = :front,
  is_inverted: Bool = false,
}

const model_sheet = Sheet { paper: :a3 }

fn model_fold(edit squares: List<Square>, fold: Fold) {
  // A square's x and y are those of its middle, so its edge is 50 away.
  is_x = fold.axis is :x
  line = fold.at / 100
  after = squares.first_where(each => (if is_x { each.column } else { each.row }) == line)
    else panic("no square")
  before = squares.first_where(each => (if is_x { each.column } else { each.row }) == line - 1)
    else panic("no square")
  hinge = if is_x { (after.x + before.x) / 2 } else { (after.y + before.y) / 2 }
  heights = squares.map(each => each.height)
  mirror = if fold.way is :over {
    2 * (heights.max() else 0) + 1
  } else {
    2 * (heights.min() else 0) - 1
  }

  for edit square in squares {
    if ((if is_x { square.x } else { square.y }) < hinge) != (fold.flap is :first) { continue }
    if is_x { square.x = 2 * hinge - square.x } else { square.y = 2 * hinge - square.y }
    square.height = mirror - square.height
    square.side = square.side.other()
    if not is_x { square.is_inverted = not square.is_inverted }
  }
}

// Folds are 30 mm apart, so that every layer that crosses one is long enough to bend.
data GridFold { axis: Axis, line: Line, flap: folding.Flap, way: folding.Way }
type Line = Int where 1 <= it <= 8

test "each view shows what a model of squares does" (grid_folds: List<GridFold>, is_turned: Bool) {
  folds = grid_folds.first_items(6).map(each => {
    Fold { axis: each.axis, at: each.line * 300, flap: each.flap, way: each.way }
  })

  layout = Layout(model_sheet, folds)

  var squares = List<Square>()
  for column in 0..42 {
    for row in 0..30 {
      squares.push(Square { column, row, x: column * 100 + 50, y: row * 100 + 50 })
    }
  }

  for position, fold in folds {
    if not layout.unmade_folds.has(position) { model_fold(edit squares, fold) }
  }

  var nearest = Map<(Int, Int), Square>()
  for square in squares.sorted_by(each => if is_turned { -each.height } else { each.height }) {
    nearest[(square.x, square.y)] = square
  }

  scene = layout.scene(View { stage: folds.size, is_turned })
  for _, square in nearest {
    point = Point { x: if is_turned { -square.x } else { square.x }, y: square.y }
    patch = scene.patch_at(point) else panic("nothing shows at {point}")
    place = patch.pose.inverse().apply_to_point(point)
    expect (place.x / 100, place.y / 100) == (square.column, square.row)
    expect patch.side_up() == if is_turned { square.side.other() } else { square.side }
    expect patch.is_upside_down() == square.is_inverted
  }

  expect scene.patches.sum(patch => patch.area.surface()) == scene.outline.surface()
}

// The model of slivers is exact to a tenth of a millimetre, so it also meets paper that overhangs.
fn drawn(seed: u64) -> (Model, Layout) {
  var rng = random.new(seed)
  model = drawn_model(edit rng)
  (model, Layout(model.sheet, model.folds))
}

test "the panels are those between the creases of a model of slivers" (seed: u64) {
  (model, layout) = drawn(seed)
  expect layout.unmade_folds == model.unmade_folds
  expect layout.panels.columns == model.flats(model.folds.size, :x)
  expect layout.panels.rows == model.flats(model.folds.size, :y)
}

test "the paper is trimmed just as far as a model of slivers needs" (seed: u64) {
  (model, layout) = drawn(seed)
  expect layout.paper == model.paper()
}

test "every view shows what a model of slivers does" (seed: u64) {
  (model, layout) = drawn(seed)
  for view in model.views() {
    scene = layout.scene(view)
    sights = model.sights(view, layout.paper)
    for sight in sights {
      first = Point { x: sight.area.x.start, y: sight.area.y.start }
      last = Point { x: sight.area.x.end - 1, y: sight.area.y.end - 1 }
      for (point, place) in [(first, sight.corner), (last, sight.far_corner)] {
        patch = scene.patch_at(point) else panic("nothing shows at {point}")
        expect patch.pose.inverse().apply_to_point(point) == place
        expect patch.side_up() == sight.side and patch.is_upside_down() == sight.is_upside_down
      }
    }

    surface = sights.sum(sight => sight.area.surface())
    expect scene.outline.surface() == surface
    expect scene.patches.sum(patch => patch.area.surface()) == surface
  }
}

// Returns each face of which more than a tenth shows in the view, and whether it's upside down.
fn faces_seen(model: Model, view: View, paper: Rect) -> Map<Face, Bool> {
  (columns, rows) = (model.flats(model.folds.size, :x), model.flats(model.folds.size, :y))
  var surfaces = Map<Face, Int>(), seen = Map<Face, Bool>()
  for sight in model.sights(view, paper) {
    column = columns.count(flat => flat.end <= sight.corner.x)
    row = rows.count(flat => flat.end <= sight.corner.y)
    face = Face { side: sight.side, column, row }
    surfaces.get_or_insert(face, 0) += sight.area.surface()
    if surfaces[face] * 10 > columns[column].length() * rows[row].length() {
      seen[face] = sight.is_upside_down
    }
  }

  seen
}

fn in_order(faces: [Face]) -> List<Face> {
  faces.sorted_by(face => (Int(face.side), face.row, face.column))
}

test "the faces that are seen, outward or upside down are those of a model of slivers" (seed: u64) {
  (model, layout) = drawn(seed)
  var outside = List<Face>(), at_first_sight = Map<Face, Bool>()
  for view in model.views() {
    seen = faces_seen(model, view, layout.paper)
    expect layout.faces_in(view) == in_order(seen.keys())
    if view.stage == model.folds.size { outside.append(in_order(seen.keys())) }
    for face, is_upside_down in seen { _ = at_first_sight.get_or_insert(face, is_upside_down) }
  }

  expect layout.outward_faces() == outside
  expect layout.upside_down_faces()
    == in_order(at_first_sight.keys().filter(face => at_first_sight[face]))
  expect layout.panels.faces() == in_order(at_first_sight.keys())
}

// Without this, the tests above could pass on easy designs alone.
test "the drawn folds often meet the hard cases" {
  var unmade = 0, overhanging = 0, trimmed_back = 0, blocked = 0, inverted = 0
  for seed in 0..200 {
    (model, layout) = drawn(u64(seed))
    if not model.unmade_folds.is_empty() { unmade += 1 }
    if layout.tight_fits.any(fit => fit.tuck.excess > 20) { overhanging += 1 }
    if layout.paper != model.sheet.area() { trimmed_back += 1 }
    if layout.tight_fits.any(fit => not fit.tuck.can_be_cut(model.sheet)) { blocked += 1 }
    if not layout.upside_down_faces().is_empty() { inverted += 1 }
  }

  expect [unmade, overhanging, trimmed_back, blocked, inverted].all(count => count >= 10)
}
