// The list of recipients, and which of them is showing. None of this is an edit.
part of app

pub fn App.ask_to_read_list(edit self) { @is_list_due = true }

// Returns true once for each time that it was asked for. The caller reads the file.
pub fn App.take_list_request(edit self) -> Bool { replace(edit @is_list_due, false) }

pub fn App.use_list(edit self, take listing: Listing) {
  claim @listing == listing and @showing == 0
  claim @leaflet.design == old @leaflet.design

  @leaflet = Frozen.of(Leaflet(copy @leaflet.design, listing.recipient(0)))
  (@listing, @showing) = (listing, 0)
}

pub fn App.step_recipient(edit self, by: Int) {
  claim @leaflet.design == old @leaflet.design

  :found(list) = @listing else return @say(report.list_summary(@listing))
  @showing = (@showing + by).floor_mod(list.recipients.size)
  @leaflet = Frozen.of(Leaflet(copy @leaflet.design, @listing.recipient(@showing)))
}
