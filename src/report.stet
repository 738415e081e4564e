// Says in words what the program has worked out.
import ./folding { Fold }
import ./geometry { in_mm }
import ./layout { Layout }
import ./panels { Face }
import ./scene { View }

pub fn view_name(view: View, layout: Layout) -> Text {
  closed = layout.closed_stage()
  stage = if view.stage == 0 {
    "Flat"
  } else if view.stage == closed {
    "Closed"
  } else {
    "Opened {closed - view.stage} of {closed}"
  }

  "{stage}, {if view.is_turned { "back" } else { "front" }}"
}

pub fn face_names(faces: [Face], layout: Layout) -> Text {
  if faces.is_empty() { "none" } else { faces.map(face => layout.panels.name(face)).join(" ") }
}

// The direction is as it's seen from the front.
pub fn fold_summary(position: Size, fold: Fold) -> Text {
  flap = match (fold.axis, fold.flap) {
    (:x, :first) => "left"
    (:x, :last) => "right"
    (:y, :first) => "top"
    (:y, :last) => "bottom"
  }

  "{position + 1}. {flap} {fold.way.name}, at {in_mm(fold.at)} mm"
}
