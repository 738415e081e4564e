// A plain model of folding, written from NOTES.md, for the tests to share. It calls none of the
// code that folds, and knows nothing of leaves or poses.
//
// It cuts the sheet into slivers a tenth of a millimetre wide, once across and once down, and
// follows each by itself. A place on the sheet is where two slivers cross.
import random { Rng }
import ./design { Design }
import ./folding { Flap, Fold, Way }
import ./geometry { Axis, Point, Rect, Span }
import ./items { Item, Kind, Lettering }
import ./scene { View }
import ./sheet { Sheet, Side, all_sheets }

// Paper that passes a fold by no more than this many slivers stays flat.
const stiffness = 100

// Paper inside a fold has to stop this many slivers short of the crease.
const breathing_room = 20

// `swings` has a bit for each fold that has moved the sliver.
data Sliver { on_table: Int, is_reversed: Bool = false, swings: Int = 0 }

data Stage { x: List<Sliver>, y: List<Sliver> }

pub type Model {
  pub readonly sheet: Sheet,
  pub readonly folds: List<Fold> = [],
  pub readonly unmade_folds: List<Size> = [],
  stages: List<Stage>,
}

pub fn Model.new(sheet: Sheet, folds: [Fold]) -> Model {
  flat = Stage {
    x: List.filled_by(sheet.length(:x), at => Sliver { on_table: at }),
    y: List.filled_by(sheet.length(:y), at => Sliver { on_table: at }),
  }

  var model = Model { sheet, stages: [flat] }
  for fold in folds { model.add(fold) }
  model
}

fn Model.add(edit self, fold: Fold) {
  position = @folds.size
  var stage = @stages[position]
  match folded(@slivers(position, fold.axis), fold, position) {
    some(slivers) => if fold.axis is :x { stage.x = slivers } else { stage.y = slivers }
    none => @unmade_folds.push(position)
  }

  @folds.push(fold)
  @stages.push(stage)
}

fn Model.slivers(self, stage: Size, axis: Axis) -> [Sliver] {
  if axis is :x { @stages[stage].x } else { @stages[stage].y }
}

// Returns none if the fold can't be made.
fn folded(slivers: [Sliver], fold: Fold, position: Size) -> List<Sliver>? {
  hinge = max(slivers[fold.at - 1].on_table, slivers[fold.at].on_table)
  var moved = List<Sliver>()
  for flat in slivers.chunks_by(sliver => sliver.is_reversed) {
    before = flat.count(sliver => sliver.on_table < hinge)
    after = flat.size - before
    bends = before > stiffness and after > stiffness
    if moved.size <= fold.at < moved.size + flat.size and not bends { return none }
    if before <= stiffness and after <= stiffness { return none }

    for sliver in flat {
      is_first = if bends { sliver.on_table < hinge } else { before > stiffness }
      moved.push(
        if is_first != (fold.flap is :first) {
          sliver
        } else {
          Sliver {
            on_table: 2 * hinge - 1 - sliver.on_table,
            is_reversed: not sliver.is_reversed,
            swings: sliver.swings | (1 << position),
          }
        }
      )
    }
  }

  moved
}

// Returns the parts of the sheet that lie between one crease and the next.
pub fn Model.flats(self, stage: Size, axis: Axis) -> List<Span> {
  var start = 0
  @slivers(stage, axis).chunks_by(sliver => sliver.is_reversed).map(flat => {
    start += flat.size
    Span { start: start - flat.size, end: start }
  })
}

// Returns where the sliver at `at` on the sheet lies in the view.
pub fn Model.position(self, view: View, axis: Axis, at: Int) -> Int {
  on_table = @slivers(view.stage, axis)[at].on_table
  if view.is_turned and axis is :x { -1 - on_table } else { on_table }
}

// Returns where this area of one panel lies in the view, even if it's hidden.
pub fn Model.seen(self, view: View, area: Rect) -> Rect {
  Rect { x: @seen_span(view, :x, area.x), y: @seen_span(view, :y, area.y) }
}

fn Model.seen_span(self, view: View, axis: Axis, span: Span) -> Span {
  from_to(@position(view, axis, span.start), @position(view, axis, span.end - 1))
}

// Both ends are included, and may be in either order.
fn from_to(one: Int, other: Int) -> Span {
  Span { start: min(one, other), end: max(one, other) + 1 }
}

// Each fold leaves room for twice as many layers. What swings lands in the opposite order.
pub fn Model.height(self, stage: Size, place: Point) -> Int {
  swings = @stages[stage].x[place.x].swings | @stages[stage].y[place.y].swings
  var height = 0
  for position, fold in @folds[..stage] {
    layers = 1 << position
    if ((swings >> position) & 1) == 1 {
      height = (if fold.way is :over { 2 * layers } else { layers }) - 1 - height
    } else if fold.way is :under {
      height += layers
    }
  }

  height
}

// A rectangle of a view in which one face shows. `corner` is the place on the sheet that's at its
// top left, and `far_corner` the one that's just inside its bottom right.
pub data Sight { area: Rect, corner: Point, far_corner: Point, side: Side, is_upside_down: Bool }

pub fn Sight.on_sheet(self) -> Rect {
  Rect { x: from_to(@corner.x, @far_corner.x), y: from_to(@corner.y, @far_corner.y) }
}

// A stretch of the view that has the same layers all the way. Each layer is given by its first and
// last slivers there.
data Band { span: Span, layers: List<(Int, Int)> }

// The bands end wherever a panel of the closed leaflet does.
fn Model.bands(self, view: View, axis: Axis, kept: Span) -> List<Band> {
  panels =
    @flats(@folds.size, axis).map(flat => flat.common(kept)).filter(flat => flat.length() > 0)
  var ends = List<Int>()
  for panel in panels {
    span = @seen_span(view, axis, panel)
    ends.append([span.start, span.end])
  }

  ends.sort()
  ends.dedup()
  List.filled_by(ends.size - 1, band => Band {
    span: Span { start: ends[band], end: ends[band + 1] },
    layers: panels.filter_map(
      panel => (
        try @sliver_at(view, axis, panel, ends[band]),
        try @sliver_at(view, axis, panel, ends[band + 1] - 1),
      )
    ),
  })
}

fn Model.sliver_at(self, view: View, axis: Axis, flat: Span, position: Int) -> Int? {
  at = flat.start + (position - @position(view, axis, flat.start)).abs()
  if flat.has(at) and @position(view, axis, at) == position { at } else { none }
}

// In the order that a reader meets them.
pub fn Model.views(self) -> List<View> {
  List.filled_by(2 * (@folds.size + 1), step => {
    View { stage: @folds.size - step / 2, is_turned: step % 2 == 1 }
  })
}

// Returns all that shows in the view, if `paper` is what's left of the sheet after trimming.
pub fn Model.sights(self, view: View, paper: Rect) -> List<Sight> {
  // The flat sheet is shown before it's trimmed.
  kept = if view.stage == 0 { @sheet.area() } else { paper }
  rows = @bands(view, :y, kept.y)
  @bands(view, :x, kept.x).flat_map(column => rows.map(row => {
    layers = column.layers.flat_map(x => row.layers.map(y => {
      (Point { x: x.0, y: y.0 }, Point { x: x.1, y: y.1 })
    }))

    nearest = layers.max_by(((place, _)) => {
      @height(view.stage, place) * (if view.is_turned { -1 } else { 1 })
    }) else panic("there's a hole in the paper")

    (corner, far_corner) = nearest
    is_upside_down = @stages[view.stage].y[corner.y].is_reversed
    is_mirrored = @stages[view.stage].x[corner.x].is_reversed != view.is_turned
    side: Side = if is_mirrored == is_upside_down { :front } else { :back }
    Sight { area: Rect { x: column.span, y: row.span }, corner, far_corner, side, is_upside_down }
  }))
}

// Returns how much shows in the view of this area on one side of the sheet.
pub fn Model.surface_shown(self, view: View, side: Side, area: Rect) -> Int {
  facing = @sights(view, @paper()).filter(sight => sight.side == side)
  facing.sum(sight => sight.on_sheet().common(area).surface())
}

// Returns how much has to come off each edge or crease that's in the way of a fold. It's found by
// making the fold anyway, and looking at what's caught between the two sides of each new crease.
pub fn Model.overruns(self) -> Map<(Axis, Int), Int> {
  var overruns = Map<(Axis, Int), Int>()
  for position, fold in @folds {
    (view, axis) = (View { stage: position + 1 }, fold.axis)
    older = @flats(position, axis).flat_map(flat => [flat.start, flat.end])
    flats = @flats(view.stage, axis)
    for crease in flats.map(flat => flat.start).filter(at => not older.has(at)) {
      inward = @position(view, axis, crease + 1) - @position(view, axis, crease)
      for flat in flats.filter(each => @is_caught(view.stage, axis, each, crease)) {
        for (edge, sliver) in [(flat.start, flat.start), (flat.end, flat.end - 1)] {
          depth = (@position(view, axis, sliver) - @position(view, axis, crease)) * inward

          // The creases that one fold makes nest inside each other.
          if depth < breathing_room and older.has(edge) {
            edit most = overruns.get_or_insert((axis, edge), 0)
            most = max(most, breathing_room - depth)
          }
        }
      }
    }
  }

  overruns
}

// Whether any part of `flat` lies between the two layers that meet at the crease.
fn Model.is_caught(self, stage: Size, axis: Axis, flat: Span, crease: Int) -> Bool {
  bands = @bands(View { stage }, axis.other(), @sheet.area().along(axis.other()))
  bands.any(band => band.layers.any(((outer, _)) => band.layers.any(((inner, _)) => {
    one = @height(stage, crossing(axis, crease - 1, outer))
    other = @height(stage, crossing(axis, crease, outer))
    min(one, other) < @height(stage, crossing(axis, flat.start, inner)) < max(one, other)
  })))
}

fn crossing(axis: Axis, along: Int, across: Int) -> Point {
  if axis is :x { Point { x: along, y: across } } else { Point { x: across, y: along } }
}

// Returns what's left of the sheet when each edge loses its overrun, and no more.
pub fn Model.paper(self) -> Rect {
  overruns = @overruns()
  var paper = @sheet.area()
  for axis in Axis.all {
    length = @sheet.length(axis)
    start = overruns.get((axis, 0)) else 0
    end = length - (overruns.get((axis, length)) else 0)
    paper = paper.with_span(axis, Span { start, end })
  }

  paper
}

// Draws up to six folds of any sheet. Most are aimed within 13 mm of where an edge or a crease
// lies, since that's where paper overhangs, needs trimming or can't be folded.
pub fn drawn_model(edit rng: Rng) -> Model {
  var model = Model(pick(edit rng, all_sheets()), [])

  // Folds that go the same way roll the paper up, so that more of it has to tuck inside.
  (usual_axis, usual_way) = (pick(edit rng, Axis.all), pick(edit rng, Way.all))
  for stage in 0..1 + rng.below(6) {
    axis = if rng.chance(0.7) { usual_axis } else { usual_axis.other() }
    way = if rng.chance(0.5) { usual_way } else { pick(edit rng, Way.all) }
    at = drawn_line(edit rng, model, stage, axis)
    model.add(Fold { axis, at, flap: pick(edit rng, Flap.all), way })
  }

  model
}

fn drawn_line(edit rng: Rng, model: Model, stage: Size, axis: Axis) -> Int {
  (flats, view) = (model.flats(stage, axis), View { stage })
  for _ in 0..rng.below(40) {
    distance = if rng.chance(0.5) {
      pick(edit rng, [0, 1, 19, 20, 21, 99, 100, 101, 102])
    } else {
      rng.below(131)
    }

    target = pick(edit rng, flats)
    end = model.position(view, axis, pick(edit rng, [target.start, target.end - 1]))
    position = end + distance * pick(edit rng, [-1, 1])
    flat = pick(edit rng, flats)
    at = model.sliver_at(view, axis, flat, position) else continue
    is_clear = flat.start + 130 < at < flat.end - 130
    if is_clear or (at > 0 and rng.chance(0.02)) { return at }
  }

  1 + rng.below(model.sheet.length(axis) - 1)
}

// Draws an item of at least 20 mm each way, somewhere that shows in one of the views. It keeps
// `margin` away from any edge or crease that lies over or under it.
pub fn drawn_item(edit rng: Rng, model: Model, text: Str, margin: Int) -> Item? {
  view = pick(edit rng, model.views())
  sight = try rng.choice(model.sights(view, model.paper()).filter(each => {
    min(each.area.x.length(), each.area.y.length()) >= 200 + 2 * margin
  }))

  var area = sight.on_sheet().inset(margin)
  for axis in Axis.all {
    room = area.along(axis)
    start = room.start + rng.below(room.length() - 199)
    area = area.with_span(axis, Span { start, end: room.end - rng.below(room.end - start - 199) })
  }

  (kind, lettering) = (pick(edit rng, Kind.all), pick(edit rng, Lettering.all))
  Item { kind, text, side: sight.side, area, view, lettering, is_centered: rng.chance(0.5) }
}

pub fn Model.design(self, items: [Item] = []) -> Design {
  var design = Design().on_sheet(@sheet)
  for fold in @folds { design.add_fold(fold) }
  for item in items { design.add_item(item) }
  design
}

pub fn pick<T: Copy>(edit rng: Rng, choices: [T]) -> T {
  rng.choice(choices) else panic("there's nothing to pick")
}
