// Adding and changing fold lines.
part of app

// A new line this near to a half, a third or a quarter of the sheet goes exactly there.
const snap_distance = 5 * mm

fn snapped(at: Int, length: Int) -> Int {
  marks = [3, 4, 6, 8, 9].map(twelfths => length * twelfths / 12)
  marks.first_where(mark => (mark - at).abs() <= snap_distance) else at
}

// Adds a line through the cursor, to be folded last, with the smaller part of the sheet going over.
pub fn App.add_fold(edit self, axis: Axis) {
  layout = @leaflet.layout
  length = @leaflet.design.sheet.length(axis)
  place = @place()
  at = snapped(place.along(axis), length)

  closed = layout.leaf_with(place, View { stage: layout.closed_stage() })
  is_first = (at * 2 <= length) != closed.pose.along(axis).is_reversed
  fold = Fold { axis, at, flap: if is_first { :first } else { :last }, way: :over }
  if not layout.can_add(fold) {
    return @say("That's too near an edge or another crease to fold.")
  }

  var changed = @leaflet.design
  changed.add_fold(fold)
  @change(changed)
  @say("Fold {@leaflet.design.folds.size} is added. Press f to fold it.")
}
