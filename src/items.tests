import ./samples { french_fold, horizontal }
import ./sheet { Sheet }

// This is on the back of the top left quarter.
const greeting = Item {
  kind: :text,
  side: :back,
  area: Rect.at(200, 200, 800, 300),
  view: View { stage: 2 },
}

test "text on a flap that folds down prints upside down" {
  layout = Layout(Sheet {}, [horizontal(1050, :first, :over)])
  item = Item { ..greeting, view: View { stage: 1 } }
  expect item.prints_upside_down(layout)
  expect item.to_page(layout).apply(Rect.at(0, 0, 10, 10)) == Rect.at(2760, 490, 10, 10)
}

test "the same place prints upright if it was placed on the flat sheet" {
  layout = Layout(Sheet {}, french_fold())
  item = Item { ..greeting, view: View { stage: 0, is_turned: true } }
  expect greeting.prints_upside_down(layout) and not item.prints_upside_down(layout)
  expect item.to_page(layout).apply(Rect.at(0, 0, 10, 10)) == Rect.at(1970, 200, 10, 10)
}

test "text turns when the folds change under it" {
  item = Item { ..greeting, view: View { stage: 1 } }
  expect not item.prints_upside_down(Layout(Sheet {}, [horizontal(1050, :last, :over)]))
}
