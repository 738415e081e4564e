// Says in words what the program has worked out.
import unicode
import ./addresses { Listing }
import ./flags { Flag }
import ./folding { Fold }
import ./geometry { Axis, Rect, Span, in_mm }
import ./items { Item }
import ./layout { Layout, TightFit }
import ./leaflet { Leaflet }
import ./letters { Letters, windows_on }
import ./mailing { Mailing }
import ./panels { Face }
import ./scene { View }

pub fn view_name(view: View, layout: Layout) -> Text {
  closed = layout.closed_stage()
  stage = if view.stage == 0 {
    "Flat"
  } else if view.stage == closed {
    "Closed"
  } else {
    "Opened {closed - view.stage} of {closed}"
  }

  "{stage}, {if view.is_turned { "back" } else { "front" }}"
}

pub fn face_names(faces: [Face], layout: Layout) -> Text {
  if faces.is_empty() { "none" } else { faces.map(face => layout.panels.name(face)).join(" ") }
}

// The direction is as it's seen from the front.
pub fn fold_summary(position: Size, fold: Fold) -> Text {
  flap = match (fold.axis, fold.flap) {
    (:x, :first) => "left"
    (:x, :last) => "right"
    (:y, :first) => "top"
    (:y, :last) => "bottom"
  }

  "{position + 1}. {flap} {fold.way.name}, at {in_mm(fold.at)} mm"
}

// Its kind, and the start of its text.
pub fn item_name(item: Item) -> Text {
  words = item.text.words().list().join(" ")
  if words.is_empty() { return item.kind.title }

  start = unicode.first_graphemes(words, 18)
  "{item.kind.title} \"{start}{if start.size < words.size { "…" } else { "" }}\""
}

pub fn list_summary(listing: Listing) -> Text {
  match listing {
    :missing => "There's no list. Save one as addresses.csv in the leaflet's folder."
    :refused(refusal) => "There's no list. addresses.csv is refused: {refusal.reason()}."
    :found(list) => "The list has {list.recipients.size.with_noun("recipient", "recipients")}."
  }
}

pub fn recipient_name(listing: Listing, position: Size) -> Text? {
  :found(list) = listing else return none
  "Recipient {position + 1} of {list.recipients.size}, row {list.recipients[position].row}"
}

pub fn panel_facts(layout: Layout) -> List<Text> {
  var facts: List<Text> = ["Widths: {addition(layout.panels.columns)}"]
  if layout.panels.rows.size > 1 { facts.push("Heights: {addition(layout.panels.rows)}") }
  facts.push("Facing outward: {face_names(layout.outward_faces(), layout)}")
  facts.push("Print upside down: {face_names(layout.upside_down_faces(), layout)}")

  trims = trimming(layout)
  if trims.is_empty() { facts.push("To trim: none") }
  facts + trims
}

fn addition(strips: [Span]) -> Text {
  total = "{in_mm(strips.sum(strip => strip.length()))} mm"
  if strips.size == 1 { return total }
  "{strips.map(strip => in_mm(strip.length())).join(" + ")} = {total}"
}

// Several leaves or folds may need the same edge moved, and then the one that needs most decides.
fn worst_fits(layout: Layout) -> List<TightFit> {
  var worst = Map<(Axis, Int), TightFit>()
  for fit in layout.tight_fits {
    edit known = worst.get_or_insert((fit.tuck.axis, fit.tuck.edge), fit)
    if fit.tuck.excess > known.tuck.excess { known = fit }
  }

  worst.values()
}

// Names the front of each panel that has this edge.
fn panels_along(fit: TightFit, layout: Layout) -> Text {
  edge = Span { start: fit.tuck.edge - 1, end: fit.tuck.edge + 1 }
  line: Rect = layout.panels.sheet.area().with_span(fit.tuck.axis, edge)
  faces = layout.panels.faces()
    .filter(face => face.side is :front and layout.panels.area(face).overlaps(line))
  face_names(faces, layout)
}

fn trimming(layout: Layout) -> List<Text> {
  worst_fits(layout).filter(fit => fit.tuck.can_be_cut(layout.panels.sheet)).map(fit => {
    "Trim {in_mm(fit.tuck.excess)} mm off {panels_along(fit, layout)} to tuck inside fold {fit.fold + 1}, or move its fold line."
  })
}

pub fn flag_line(flag: Flag, leaflet: Leaflet) -> Text {
  "{item_name(leaflet.items[flag.item])} {flag.problem.message}."
}

const split_line = "Tearing off the coupons splits the leaflet."

// Everything that should be put right before printing.
pub fn warnings(leaflet: Leaflet) -> List<Text> {
  // Each flag has a line.
  claim result.size >= leaflet.flags.size
  claim every position, flag in leaflet.flags { result[position] == flag_line(flag, leaflet) }
  claim if leaflet.is_split { result.has(split_line) }

  leaflet.flags.map(flag => flag_line(flag, leaflet)) + paper_warnings(leaflet)
}

// These aren't about any one item, and are the same for every recipient.
pub fn paper_warnings(leaflet: Leaflet) -> List<Text> {
  claim if leaflet.is_split { result.has(split_line) }

  layout = leaflet.layout
  var lines = List<Text>()
  if leaflet.is_split { lines.push(split_line) }
  for position in layout.unmade_folds {
    lines.push("Fold {position + 1} is too near an edge or another crease, so it isn't made.")
  }

  for fit in worst_fits(layout) {
    if fit.tuck.can_be_cut(layout.panels.sheet) { continue }
    crease = "The crease joining {panels_along(fit, layout)}"
    lines.push(
      "{crease} is {in_mm(fit.tuck.excess)} mm too far out to tuck inside fold {fit.fold + 1}. Move a fold line."
    )
  }

  lines
}

// It names the item by its text as typed, since that's the same for every row.
pub fn mailing_flag_line(flag: Flag, rows: [Int], mailing: Mailing) -> Text {
  line = "{item_name(mailing.leaflet.design.items[flag.item])} {flag.problem.message}."
  if mailing.is_everyone(rows) { return for_everyone(line) }
  "{line} For {if rows.size == 1 { "row" } else { "rows" }} {rows.map(row => "{row}").join(", ")}."
}

pub fn for_everyone(line: Str) -> Text { "{line} For everyone." }

// Everything that's flagged for anybody, once each. The shortest lists of rows come first, so that
// a long one can't push the other flags out of sight.
pub fn mailing_warnings(mailing: Mailing) -> List<Text> {
  claim every flag, rows in mailing.flagged { result.has(mailing_flag_line(flag, rows, mailing)) }
  claim every line in paper_warnings(mailing.leaflet.value) { result.has(for_everyone(line)) }

  entries = mailing.flagged.entry_list().sorted_by(entry => {
    (if mailing.is_everyone(entry.value) { 0 } else { entry.value.size }, Int(entry.key.problem))
  })

  paper_warnings(mailing.leaflet.value).map(line => for_everyone(line))
    + entries.map(entry => mailing_flag_line(entry.key, entry.value, mailing))
}

// What the reader meets in each view, from the closed leaflet to the flat sheet.
pub fn walk_through(leaflet: Leaflet) -> List<Text> {
  layout = leaflet.layout
  printed = leaflet.items.map(item => Letters(item, layout))
  var lines = List<Text>()
  for stage in reverse 0..=layout.closed_stage() {
    for is_turned in [false, true] {
      view = View { stage, is_turned }
      lines.push("{view_name(view, layout)}: {face_names(layout.faces_in(view), layout)}")
      for position, item in leaflet.items {
        if is_met(item, printed[position], layout, view) { lines.push("  {item_name(item)}") }
      }
    }
  }

  lines
}

// An item that prints no letters goes by its area, as a panel does.
fn is_met(item: Item, letters: Letters, layout: Layout, view: View) -> Bool {
  if letters.is_blank() { return layout.scene(view).shows(item.side, item.area) }
  windows_on(item, layout, view).any(window => letters.has_any_in(window.area))
}

pub fn item_summary(item: Item, layout: Layout) -> Text {
  var notes: List<Text> = [
    "{in_mm(item.area.x.length())} × {in_mm(item.area.y.length())} mm",
    "{item.lettering.points} pt",
  ]
  if item.is_essential { notes.push("essential") }
  if item.prints_upside_down(layout) { notes.push("prints upside down") }
  "{item_name(item)}: {notes.join(", ")}"
}
