import ../rules/deals { Pried }
import ../rules/distress { Sale }
import ../rules/ious { Iou }

test "a forced sale lists its lots in the order that they went" {
  sales = [
    Sale { seller: :ladders, company: :hotel, count: 2, price: 224, short: 449 },
    Sale { seller: :ladders, company: :bakery, count: 1, price: 64, short: 1 },
  ]

  expect story(:sold(:ladders, 449, sales))
    == "The Ladder Factory is $449 short, and sells 2 shares of the Grand Hotel, then 1 share of the Bakery."
}

test "a call gives both names and the amount" {
  iou = Iou { lender: :company(:dairy), borrower: :ladders, amount: 10_000 }
  expect story(:called(iou))
    == "An IOU of $10,000 is called, and the Ladder Factory repays the Dairy."
  expect story(:called(Iou { ..iou, lender: :tycoon(:you) }))
    == "An IOU of $10,000 is called, and the Ladder Factory repays you."
}

test "a rival's raid in person says who was pried loose" {
  deal = Deal { holder: :tycoon(:vane), company: :ladders, count: 51 }
  terms = Quote { price: 100, cost: 5_100, pried: Pried { from: :tycoon(:you), count: 2 } }
  expect story(:bought(:vane, deal, terms))
    == "Mrs. Vane buys 51 shares of the Ladder Factory for $5,100, prying 2 from you."
}

test "each tycoon is told only their own losses" {
  losses = [Loss { tycoon: :grubb, company: :power }, Loss { tycoon: :you, company: :dairy }]
  expect casualties(losses, :grubb) == "Col. Grubb loses the Power Station."
  expect casualties(losses, :you) == "You lose the Dairy."
  expect casualties(losses, :vane) is none
}
