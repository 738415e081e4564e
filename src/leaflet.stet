// A design, with all that's worked out from it.
import ./design { Design }
import ./flags { Flag, flags_for, share_paper }
import ./layout { Layout }
import ./tearing

// It can only be built whole, so its layout and its flags are never out of date.
pub type Leaflet {
  pub readonly design: Design,
  pub readonly layout: Layout,
  pub readonly flags: List<Flag>,
  // Tearing off the coupons would leave it in pieces.
  pub readonly is_split: Bool,
}
  claim @layout == Layout(@design.sheet, @design.folds)
  claim @flags == flags_for(@design.items, @layout)
  claim @is_split == tearing.is_split(@layout.paper, @design.items)

  // An item is flagged as behind a coupon just when it's essential, and some of it is there.
  claim every position, item in @design.items {
    @flags.has(Flag { item: position, problem: :behind_coupon })
      == (item.is_essential and any coupon in @design.items {
        coupon.kind is :coupon and coupon.side != item.side and share_paper(coupon.area, item.area)
      })
  }

pub fn Leaflet.new(take design: Design) -> Leaflet {
  layout = Layout(design.sheet, design.folds)
  flags = flags_for(design.items, layout)
  is_split = tearing.is_split(layout.paper, design.items)
  Leaflet { design, layout, flags, is_split }
}
