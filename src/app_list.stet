// The list of recipients, which of them is showing, and the mailing. None of this is an edit.
part of app

// Why the list is to be read.
pub type Purpose = to_look | to_mail

pub data MailingRequest { mailing: Frozen<Mailing>, choice: Choice }

pub fn App.ask_to_read_list(edit self, purpose: Purpose) { @due_reading = purpose }

// Returns the purpose once for each time that it was asked for. The caller reads the file.
pub fn App.take_list_request(edit self) -> Purpose? { @due_reading.take() }

pub fn App.use_list(edit self, take listing: Listing) {
  claim @listing == listing and @showing == 0
  claim @leaflet.design == old @leaflet.design

  first = listing.recipient(0)
  if first != @leaflet.recipient { @leaflet = Frozen.of(Leaflet(copy @leaflet.design, first)) }
  (@listing, @showing) = (listing, 0)
}

pub fn App.step_recipient(edit self, by: Int) {
  claim @leaflet.design == old @leaflet.design

  :found(list) = @listing else return @say(report.list_summary(@listing))
  @showing = (@showing + by).floor_mod(list.recipients.size)
  @leaflet = Frozen.of(Leaflet(copy @leaflet.design, @listing.recipient(@showing)))
}

// If anything is flagged for anybody, the user has to see that first.
pub fn App.ask_to_mail(edit self) {
  :found(list) = @listing else return @say(report.list_summary(@listing))
  if not uses_column(@leaflet.value, list.value) {
    return @say("No item uses a column of the list. Type one, such as \{{list.names[0]}}.")
  }

  mailing = Frozen.of(Mailing(@leaflet, list))
  if report.mailing_warnings(mailing.value).is_empty() {
    @due_mailing = MailingRequest { mailing, choice: :everybody }
  } else {
    @mode = :confirming_mailing(mailing)
  }
}

pub fn App.confirm_mailing(edit self, choice: Choice) {
  claim match old @mode {
    :confirming_mailing(mailing) => @due_mailing == MailingRequest { mailing, choice }
    else => @due_mailing == old @due_mailing
  }

  :confirming_mailing(mailing) = @mode else return
  @due_mailing = MailingRequest { mailing, choice }
  @finish()
}

// Returns each request once. The caller writes the file.
pub fn App.take_mailing_request(edit self) -> MailingRequest? {
  claim result == old @due_mailing and @due_mailing is none

  @due_mailing.take()
}
