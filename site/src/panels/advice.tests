test "a refusal says how many shares can be had, or how much is lacking" {
  deal = Deal { holder: :tycoon(:you), company: :bakery, count: 60 }
  expect explain(:too_few(0), deal) == "No shares of the Bakery can be had."
  expect explain(:too_few(59), deal) == "Only 59 shares can be had in one purchase."
  expect explain(:too_dear(1_200), deal)
    == "You're $1,200 short, and the bank lends only to companies."
  expect explain(:not_yours, Deal { ..deal, holder: :company(:dairy) })
    == "You don't control the Dairy."
}
