// The one type that the driver fails with.

pub type Problem =
  | no_card
  | card_changed  // The card was swapped, put back or lost power, or a burst of noise hid it.
  | no_answer
  | bad_answer
  | too_slow
  | no_common_voltage
  | no_common_width
  | no_window
  | out_of_range
  | partial_block
  | wrong_card     // A request was made by the Card of another mount.
  | stuck_at(Int)  // Transfer after transfer failed to move this block, even by itself.

Problem is Shown {
  fn text(self) -> Text {
    match self {
      :no_card => "there's no card in the slot"
      :card_changed => "the card was swapped or lost power, so it has to be mounted again"
      :no_answer => "the card doesn't answer clearly"
      :bad_answer => "the card gave an answer that can't be right"
      :too_slow => "the card stayed busy for too long"
      :no_common_voltage => "the card needs a voltage that the slot doesn't have"
      :no_common_width => "the card needs a bus width that the slot doesn't have"
      :no_window => "the card can't be read at any sampling delay"
      :out_of_range => "those blocks aren't all on the card"
      :partial_block => "the data isn't a whole number of blocks"
      :wrong_card => "a request is meant for another card"
      :stuck_at(block) => "block {block} can't be transferred"
    }
  }
}
