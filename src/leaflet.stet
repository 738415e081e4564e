// A design, with all that's worked out from it for one recipient, or with no list.
import ./addresses { Recipient }
import ./design { Design }
import ./fields { filled_items }
import ./flags { Flag, field_flags, flags_for, share_paper }
import ./items { Item }
import ./layout { Layout }
import ./tearing

// It can only be built whole, so its layout and its flags are never out of date.
pub type Leaflet {
  pub readonly design: Design,
  pub readonly recipient: Recipient?,
  // The design's items as they print, with their fields filled in.
  pub readonly items: List<Item>,
  pub readonly layout: Layout,
  pub readonly flags: List<Flag>,
  // Tearing off the coupons would leave it in pieces.
  pub readonly is_split: Bool,
}
  claim @layout == Layout(@design.sheet, @design.folds)
  claim @items == filled_items(@design.items, @recipient)
  claim @flags == field_flags(@design.items, @recipient) + flags_for(@items, @layout)
  claim @is_split == tearing.is_split(@layout.paper, @design.items)

  // An item is flagged as behind a coupon just when it's essential, and some of it is there.
  claim every position, item in @design.items {
    @flags.has(Flag { item: position, problem: :behind_coupon })
      == (item.is_essential and any coupon in @design.items {
        coupon.kind is :coupon and coupon.side != item.side and share_paper(coupon.area, item.area)
      })
  }

pub fn Leaflet.new(take design: Design, take recipient: Recipient? = none) -> Leaflet {
  layout = Layout(design.sheet, design.folds)
  items = filled_items(design.items, recipient)
  flags = field_flags(design.items, recipient) + flags_for(items, layout)
  is_split = tearing.is_split(layout.paper, design.items)
  Leaflet { design, recipient, items, layout, flags, is_split }
}

// Returns the flags that it would have for another recipient, without folding it again.
pub fn Leaflet.flags_of(self, recipient: Recipient) -> List<Flag> {
  claim if Leaflet(@design, recipient) returns own { result == own.flags }

  field_flags(@design.items, recipient) + flags_for(filled_items(@design.items, recipient), @layout)
}
