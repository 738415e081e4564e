// Well-known ways to fold a sheet of A4 landscape, random ones, items and a list of recipients, for
// the tests to share.
import ./folding { Flap, Fold, Way }
import ./geometry { Axis, Rect }
import ./items { Item, Kind }
import ./scene { View }
import ./sheet { Side }

pub fn vertical(at: Int, flap: Flap, way: Way) -> Fold { Fold { axis: :x, at, flap, way } }

pub fn horizontal(at: Int, flap: Flap, way: Way) -> Fold { Fold { axis: :y, at, flap, way } }

pub fn letter_fold() -> List<Fold> { [vertical(1980, :last, :over), vertical(990, :first, :over)] }

pub fn z_fold() -> List<Fold> {
  [vertical(1980, :last, :under), vertical(990, :first, :over)]
}

// In half, and in half again the same way.
pub fn parallel_fold() -> List<Fold> {
  [vertical(1485, :first, :over), vertical(2227, :first, :over)]
}

// In half downward, and then in half across, like a greetings card.
pub fn french_fold() -> List<Fold> {
  [horizontal(1050, :first, :over), vertical(1485, :first, :over)]
}

// A fold near a twelfth of the sheet, so that edges and creases often nearly meet.
pub data AnyFold { axis: Axis, twelfths: Twelfths, error: Error, flap: Flap, way: Way }

type Twelfths = Int where 1 <= it <= 11
type Error = Int where -120 <= it <= 120

pub fn AnyFold.fold(self) -> Fold {
  length = if @axis is :x { 2970 } else { 2100 }
  Fold { axis: @axis, at: length * @twelfths / 12 + @error, flap: @flap, way: @way }
}

// An item that was placed on this side of the flat sheet.
pub fn item_at(area: Rect, text: Str = "", kind: Kind = :text, side: Side = :front) -> Item {
  Item { kind, text, side, area, view: View { is_turned: side is :back } }
}

pub fn coupon_at(area: Rect, side: Side = :front) -> Item { item_at(area, "", :coupon, side) }

// It has a blank row, blank cells, quoted ones, a short row, and a cell that looks like a field.
pub const households = `
  Title,Name,Flat,Street,Town
  Ms,Ann Lee,,12 High Street,Leeds
  ,,,,
  ,"Bob ""Sam"" Roe","Flat 2, rear",3 Mill Lane,York
  Dr,{Town},,9 Park Row
  `
