import random
import ./inks { inks_of, scattered_items }
import ./samples { horizontal, item_at, letter_fold, vertical }
import ./sheet { Sheet }
import ./slivers { drawn_model }

test "each letter lies where a reader of the PDF puts its middle, to a tenth of a millimetre" (
  seed: u64,
) {
  var rng = random.new(seed)
  model = drawn_model(edit rng)
  layout = Layout(model.sheet, model.folds)
  for item in scattered_items(edit rng, model) {
    (letters, inks) = (Letters(item, layout), inks_of(item, layout))
    expect letters.text_in(item.area).char_list().count(char => char is not ' ' | '\u{a0}' | '\n')
      == inks.size

    expect letters.is_blank() == inks.is_empty()
    for ink in inks {
      speck = Rect.at(ink.place.x, ink.place.y, 1, 1)
      expect letters.has_any_in(speck) and letters.text_in(speck) == "{ink.char}"
    }
  }
}

test "spaces aren't letters, and nor are lines that don't fit" {
  item = item_at(Rect.at(500, 500, 500, 120), " \u{a0}\n\u{a0}\nThree")
  letters = Letters(item, Layout(Sheet {}, []))
  expect letters.is_blank() and not letters.has_any_in(item.area)
}

test "a character that the font lacks is a question mark" {
  item = item_at(Rect.at(500, 500, 500, 120), "歯")
  expect Letters(item, Layout(Sheet {}, [])).text_in(item.area) == "?"
}

test "there's a window for each panel, and it stops at the cut" {
  item = item_at(Rect.at(1500, 500, 1470, 200))
  expect windows_on(item, Layout(Sheet {}, letter_fold()), View {}).map(window => window.area)
    == [Rect.at(990, 0, 990, 2100), Rect.at(1980, 0, 970, 2100)]
}

test "a panel that shows as one rectangle is one window" {
  layout = Layout(Sheet {}, [vertical(500, :first, :under), horizontal(500, :first, :over)])
  (item, view) = (item_at(Rect.at(600, 1500, 1000, 200)), View { stage: 2 })
  expect layout.scene(view).patches.count(patch => patch.area.overlaps(item.area)) == 2
  expect windows_on(item, layout, view).map(window => window.area)
    == [Rect.at(500, 1000, 2470, 1100)]
}
