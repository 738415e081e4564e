import random { Rng }
import ./slivers { Model, Sight, drawn_model, pick }

// Goes to a view, and puts the cursor somewhere that shows at least 20 mm each way of one face.
fn App.point_somewhere(edit self, edit rng: Rng, model: Model) -> Sight? {
  view = pick(edit rng, model.views())
  sight = try rng.choice(model.sights(view, model.paper())
    .filter(each => { min(each.area.x.length(), each.area.y.length()) >= 20 * mm }))

  @look(view)
  @point_at(Point {
    x: sight.area.x.start + rng.below(sight.area.x.length()),
    y: sight.area.y.start + rng.below(sight.area.y.length()),
  })

  sight
}

// By the model, all of the item shows in its view, and is on the same piece of paper as `sight`.
fn check_shows(model: Model, item: Item, sight: Sight) {
  stage = item.view.stage
  for axis in Axis.all {
    expect model.flats(stage, axis).any(flat => {
      flat.has(sight.corner.along(axis)) and flat.contains(item.area.along(axis))
    })
  }

  expect model.surface_shown(item.view, item.side, item.area) == item.area.surface()
}

test "an item is placed and pasted where the cursor is, and all of it shows" (
  seed: u64,
  kind: Kind,
) {
  var rng = random.new(seed)
  model = drawn_model(edit rng)
  var app = App(model.design())
  first = app.point_somewhere(edit rng, model) else return

  app.begin_item(kind)
  app.draft = if kind is :text { "a" } else { "" }
  app.accept_draft()
  before = copy app.leaflet
  [placed] = before.design.items else panic("it wasn't placed: {app.notice}")
  expect placed.view == app.view and placed.side == first.side and placed.kind == kind
  check_shows(model, placed, first)

  app.cut()
  second = app.point_somewhere(edit rng, model) else return
  app.paste()
  [pasted] = app.leaflet.design.items else panic("it wasn't pasted: {app.notice}")
  expect pasted == Item { ..placed, view: app.view, side: second.side, area: pasted.area }
  check_shows(model, pasted, second)
}

// If the face that it's on shows enough paper for its text, all of the text fits and shows.
fn check_holds_text(app: App, model: Model, sight: Sight) {
  [item] = app.leaflet.design.items else panic("it isn't there: {app.notice}")
  if typeset(item).full_height > sight.area.y.length() { return }

  expect typeset(item).is_complete
  check_shows(model, item, sight)
}

test "long text that's placed or pasted can all be read, if there's room" (seed: u64, kind: Kind) {
  var rng = random.new(seed)
  model = drawn_model(edit rng)
  var app = App(model.design())
  first = app.point_somewhere(edit rng, model) else return

  app.begin_item(kind)

  // The letter is narrow enough for the narrowest address area.
  app.draft = pick(edit rng, ["i\n", "i i i i i i i i "]).repeat(1 + rng.below(30))
  app.accept_draft()
  check_holds_text(app, model, first)

  app.cut()
  second = app.point_somewhere(edit rng, model) else return
  app.paste()
  check_holds_text(app, model, second)
}

test "in any view, a line moves across the table the way that it's pushed" (seed: u64) {
  var rng = random.new(seed)
  model = drawn_model(edit rng)
  (position, view) = (rng.below(model.folds.size), pick(edit rng, model.views()))
  (fold, step) = (model.folds[position], pick(edit rng, [-mm, mm]))
  axis = fold.axis
  if model.unmade_folds.has(position) { return }

  // A later fold the same way may carry the crease along with its own line, which can move too.
  for later in position + 1..view.stage {
    if model.folds[later].axis == axis { return }
  }

  var app = App(model.design())
  app.look(view)
  app.move_fold(position, Point { x: step, y: step })
  moved = Model(model.sheet, app.leaflet.design.folds)
  if moved.unmade_folds.has(position) { return }

  before = model.position(view, axis, fold.at)
  expect moved.position(view, axis, moved.folds[position].at) == before + step
}

fn on_hanging_cover() -> App {
  var app = App(Design())
  app.add_fold(:y)
  app.close_fold()
  app
}

test "text that prints upside down grows downward as it's read" {
  var app = on_hanging_cover()
  app.begin_item(:text)
  :typing(_, blank) = app.mode else panic("it isn't typing")
  top = app.patch_at_cursor().pose.apply(blank.area).y.start
  app.draft = "line\n".repeat(8)
  app.accept_draft()
  shown = app.patch_at_cursor().pose.apply(app.leaflet.design.items[0].area)
  expect shown.y == Span { start: top, end: top + 412 }
}

test "a new item is dropped if the design changes under it" {
  var app = on_hanging_cover()
  app.begin_item(:address)
  app.undo()
  app.accept_draft()
  expect app.leaflet.design == Design()
}
