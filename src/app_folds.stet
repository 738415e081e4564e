// Adding and changing fold lines.
part of app

// A new line this near to a half, a third or a quarter of the sheet goes exactly there.
const snap_distance = 5 * mm

fn snapped(at: Int, length: Int) -> Int {
  marks = [3, 4, 6, 8, 9].map(twelfths => length * twelfths / 12)
  marks.first_where(mark => (mark - at).abs() <= snap_distance) else at
}

// Adds a line through the cursor, to be folded last, with the smaller part of the sheet going over.
pub fn App.add_fold(edit self, axis: Axis) {
  layout = @leaflet.layout
  length = @leaflet.design.sheet.length(axis)
  place = @place()
  at = snapped(place.along(axis), length)

  closed = layout.leaf_with(place, View { stage: layout.closed_stage() })
  is_first = (at * 2 <= length) != closed.pose.along(axis).is_reversed
  fold = Fold { axis, at, flap: if is_first { :first } else { :last }, way: :over }
  if not layout.can_add(fold) {
    return @say("That's too near an edge or another crease to fold.")
  }

  var changed = @leaflet.design
  changed.add_fold(fold)
  @change(changed)
  @say("Fold {@leaflet.design.folds.size} is added. Press f to fold it, or l to adjust it.")
}

// Starts with the line that's nearest to the cursor, and of several, the latest.
pub fn App.adjust_folds(edit self) {
  place = @place()
  distances = @leaflet.design.folds.map(fold => (fold.at - place.along(fold.axis)).abs())
  least = distances.min()
  nearest = distances.find_last_where(distance => distance == least)
  @mode = :adjusting_fold(nearest else return @say("Add a fold line first, with v or h."))
}

pub fn App.choose_next_fold(edit self, position: Size) {
  @mode = :adjusting_fold((position + 1) % @leaflet.design.folds.size)
}

// Moves the line in the direction of `by` as it's seen in this view, even if it lies reversed.
pub fn App.move_fold(edit self, position: Size, by: Point) {
  fold = @leaflet.design.folds[position]
  distance = by.along(fold.axis)
  if distance == 0 { return }

  // The crease goes with the paper that the fold leaves lying, and not with the flap.
  is_flap_past_line = @is_reversed(fold.axis, fold.at, View { stage: position })
    != @is_reversed(fold.axis, fold.at, View { stage: position + 1 })
  is_reversed =
    @is_reversed(fold.axis, if is_flap_past_line { fold.at - 1 } else { fold.at }, @view)
  moved = Fold { ..fold, at: if is_reversed { fold.at - distance } else { fold.at + distance } }
  if not is_line_on(@leaflet.design.sheet, moved) { return @say("That's the edge of the sheet.") }
  @set_fold(position, moved)
}

// Whether the paper at `at` on the sheet lies end for end in this view.
fn App.is_reversed(self, axis: Axis, at: Int, view: View) -> Bool {
  place = if axis is :x { Point { x: at, y: 0 } } else { Point { x: 0, y: at } }
  @leaflet.layout.leaf_with(place, view).pose.along(axis).is_reversed
}

// Goes through the four ways to make a fold.
pub fn App.change_direction(edit self, position: Size) {
  fold = @leaflet.design.folds[position]
  @set_fold(position, match fold.way {
    :over => Fold { ..fold, way: :under }
    :under => Fold { ..fold, way: :over, flap: if fold.flap is :first { :last } else { :first } }
  })
}

fn App.set_fold(edit self, position: Size, fold: Fold) {
  var changed = @leaflet.design
  changed.set_fold(position, fold)
  @change(changed)
}

// Makes the fold one step earlier or later in the order.
pub fn App.reorder_fold(edit self, position: Size, is_later: Bool) {
  other = if is_later { position + 1 } else { position - 1 }
  if other < 0 { return @say("It's already the first fold.") }
  if other >= @leaflet.design.folds.size { return @say("It's already the last fold.") }

  var changed = @leaflet.design
  changed.swap_folds(position, other)
  @change(changed)
  @mode = :adjusting_fold(other)
}

// Spreads out the lines that run the same way as this one.
pub fn App.space_folds_evenly(edit self, position: Size) {
  folds = @leaflet.design.folds
  axis = folds[position].axis
  positions = List.filled_by(folds.size, each => each).filter(each => folds[each].axis == axis)

  var changed = @leaflet.design
  for rank, each in positions.sorted_by(each => folds[each].at) {
    at = (changed.sheet.length(axis) * (rank + 1)) / (positions.size + 1)
    changed.set_fold(each, Fold { ..folds[each], at: max(at, 1) })
  }

  @change(changed)
}

pub fn App.remove_fold(edit self, position: Size) {
  var changed = @leaflet.design
  changed.remove_fold(position)
  left = changed.folds.size
  @change(changed)
  @mode = if left == 0 { :browsing } else { :adjusting_fold(min(position, left - 1)) }
}
