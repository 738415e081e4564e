import ./samples { letter_fold, vertical }
import ./scene { View }

fn letter_with_items() -> Design {
  var design = Design()
  for fold in letter_fold() { design.add_fold(fold) }
  for stage in 0..=2 {
    area = Rect.at(1980, 1500, 990, 600)
    design.add_item(Item { kind: :coupon, side: :back, area, view: View { stage } })
  }

  design
}

fn stages(design: Design) -> List<Size> { design.items.map(item => item.view.stage) }

test "removing a fold moves only the items that were placed after it" {
  var design = letter_with_items()
  design.remove_fold(1)
  expect stages(design) == [0, 1, 1]
  design.remove_fold(0)
  expect stages(design) == [0, 0, 0]
}

test "adding and reordering folds leaves each item at its stage" {
  var design = letter_with_items()
  design.add_fold(vertical(1485, :first, :over))
  design.swap_folds(0, 2)
  expect stages(design) == [0, 1, 2] and design.folds[0].at == 1485
}

test "on another sheet, thirds are still thirds and a coupon still fills its corner" {
  design = letter_with_items().on_sheet(Sheet { paper: :letter })
  expect design.folds.map(fold => fold.at) == [1862, 931]
  expect design.items[0].area == Rect.at(1862, 1542, 932, 617)
}

test "any design fits any sheet" (design: Design, sheet: Sheet) {
  expect design.on_sheet(sheet).items.size == design.items.size
}

test "a saved design reads back the same" (design: Design) {
  expect json.decode_saved<Design>(json.pretty(json.encode(design))) == design
}
