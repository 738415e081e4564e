// A design, with all that's worked out from it.
import ./design { Design }
import ./flags { Flag, flags_for }
import ./layout { Layout }

// It can only be built whole, so its layout and its flags are never out of date.
pub type Leaflet {
  pub readonly design: Design,
  pub readonly layout: Layout,
  pub readonly flags: List<Flag>,
}
  claim @layout == Layout(@design.sheet, @design.folds)

pub fn Leaflet.new(take design: Design) -> Leaflet {
  layout = Layout(design.sheet, design.folds)
  flags = flags_for(design.items, layout)
  Leaflet { design, layout, flags }
}
