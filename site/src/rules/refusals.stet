// Every reason for which the page refuses a change, with its words and the field that's at fault.
import ../words { tag_name }

pub type Refusal =
  // Of the records.
  | code_taken
  | plate_taken
  | number_taken
  | no_such_batch
  | batch_in_use
  | out_of_date
  | locked_by_case(tag: Int)
  // Of a bike's dates. "Lost" is its "Last seen on", and "back" is its "Recovered on".
  | lost_too_early
  | back_too_early
  | lost_in_future
  | back_in_future
  // Of the bench and the yard.
  | case_changed
  | finding_changed
  | no_real_work
  | bad_scrap
  | scrap_disagrees
  | closed_too_early
  | no_such_place
  // Of the storage.
  | not_saved
  | unreadable

pub fn Refusal.message(self) -> Text {
  match self {
    :code_taken => "Another batch already has those letters."
    :plate_taken => "That plate is already in the register."
    :number_taken => "Another bike already has that frame number."
    :no_such_batch => "That batch is no longer in the fleet."
    :batch_in_use => "The register still has bikes from that batch."
    :out_of_date => "This record was changed in another tab. Cancel, and open it again."
    :locked_by_case(tag) => "Case {tag_name(tag)} is closed on this bike, so the bike can't be deleted, and its plate, frame number and “Recovered on” can't change. Reopen the case in the Yard first."
    :lost_too_early => "That's before it was recovered."
    :back_too_early => "That's before it was last seen."
    // These are two so that a form with both dates can mark the right one.
    :lost_in_future | :back_in_future => "That day hasn't come yet."
    :case_changed => "The wreck's case changed in another tab, so nothing was done."
    :finding_changed => "The finding changed in another tab, so nothing was marked."
    :no_real_work => "An empty bench or a practice wreck can't be shelved."
    :bad_scrap => "The wreck on the bench can't be shelved or closed until its half-typed scrap is corrected or deleted."
    :scrap_disagrees =>
      "That bike doesn't fit the scrap that's typed under Frame number, so the case wasn't closed."
    :closed_too_early =>
      "A bike can't be recovered before it was last seen. Check the dates in its record."
    :no_such_place => "No tagged wreck has that place any longer, so nothing was renamed."
    :not_saved => "That couldn't be saved, so nothing has changed. If the browser has room, reload the page and try again."
    :unreadable => "The saved records couldn't be read, so restore a backup first."
  }
}

// The name of the field that a form shows the message at. With none, it's for the whole form.
pub fn Refusal.field(self) -> Str? {
  match self {
    :code_taken => "letters"
    :lost_too_early | :lost_in_future => "lost_on"
    :back_too_early | :back_in_future => "recovered_on"
    else => none
  }
}
