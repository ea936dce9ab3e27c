fn buy(edit register: Register, buyer: Company, company: Company, count: Int) {
  register.transfer(company, :townsfolk, :company(buyer), count)
}

test "a transfer moves shares from one holder to another" {
  var register = Register()
  register.transfer(:bakery, :townsfolk, :tycoon(:you), 51)
  expect register.held(:tycoon(:you), :bakery) == 51
  expect register.held(:townsfolk, :bakery) == 49
  expect register.transfer(
    :bakery,
    :townsfolk,
    :tycoon(:vane),
    50,
  ) fails TransferError.too_few_shares
}

test "a company can't buy itself, or even one share of a company that it rests on" {
  var register = Register()
  buy(edit register, :power, :bakery, 1)
  buy(edit register, :bakery, :hotel, 1)
  expect buy(edit register, :hotel, :hotel, 1) fails TransferError.circular
  expect buy(edit register, :hotel, :bakery, 1) fails TransferError.circular
  expect buy(edit register, :hotel, :power, 1) fails TransferError.circular
}

test "two chains may meet at the same company" {
  var register = Register()
  buy(edit register, :ladders, :bakery, 51)
  buy(edit register, :bakery, :hotel, 30)
  buy(edit register, :ladders, :hotel, 30)
  expect register.held(:townsfolk, :hotel) == 40
}

test "once a holding is sold, the two companies can change places" {
  var register = Register()
  buy(edit register, :ladders, :bakery, 51)
  register.transfer(:bakery, :company(:ladders), :townsfolk, 51)
  buy(edit register, :bakery, :ladders, 51)
  expect register.rests_on(:ladders, :bakery) and not register.rests_on(:bakery, :ladders)
}
