fn text_of(problem: Problem) -> Text { "{problem}" }

test text_of {
  :no_card           => "there's no card in the slot"
  :card_changed      => "the card was swapped or lost power, so it has to be mounted again"
  :no_answer         => "the card doesn't answer clearly"
  :bad_answer        => "the card gave an answer that can't be right"
  :too_slow          => "the card stayed busy for too long"
  :no_common_voltage => "the card needs a voltage that the slot doesn't have"
  :no_common_width   => "the card needs a bus width that the slot doesn't have"
  :no_window         => "the card can't be read at any sampling delay"
  :out_of_range      => "those blocks aren't all on the card"
  :partial_block     => "the data isn't a whole number of blocks"
  :wrong_card        => "a request is meant for another card"
  :stuck_at(26)      => "block 26 can't be transferred"
}
