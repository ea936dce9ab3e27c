test "a refusal says how many shares can be had, or how much is lacking" {
  expect explain(:too_few(:bakery, 0)) == "No shares of the Bakery can be had."
  expect explain(:too_few(:bakery, 59)) == "Only 59 shares can be had in one purchase."
  expect explain(:too_dear(:tycoon(:you), 1_200))
    == "You're $1,200 short, and the bank lends only to companies."
  expect explain(:not_yours(:company(:dairy))) == "You don't control the Dairy."
}
