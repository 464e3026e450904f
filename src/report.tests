import ./deal/deal
import ./deal/samples
import ./deal/verdict { Excess, Obstacle }

test "each refusal says what stood in the way" {
  expect answer(:over_allowance(Excess { needed: 1200, left: 40.5 }))
    == "refused: needs 1,200.00 of the allowance, and 40.50 is left"
  expect answer(:not_in_package(Obstacle { title: "dunes", availability: :on_offer }))
    == "refused: dunes isn't in the package"
  expect answer(:already_in_package(Obstacle { title: "coral", availability: :on_offer }))
    == "refused: coral is in the package already"
  expect answer(:not_on_offer(Obstacle { title: "earth", availability: :upcoming }))
    == "refused: earth is not published yet"
}

test "a section with nothing in it says so" {
  expect write(deal.adjust(samples.sample()))
    .contains("CREDITS\nNone.\nTotal credits: 0.00\n\nWISHES\nNone.\n")
}
