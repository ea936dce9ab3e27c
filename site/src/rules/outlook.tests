import ./game { replay }
import ./founding { first_town }
import ./report { Loss }
import ./samples { bare_town, purchase }

test "only your own losses are blamed on a bid" {
  plan = Plan { tycoon: :vane, buyer: :company(:hatters), company: :power }
  losses = [Loss { tycoon: :grubb, company: :hotel }, Loss { tycoon: :you, company: :power }]
  outcome = Item { news: :foiled(plan), losses, town: bare_town() }
  bid = Bid { plan, outcome, you_have_second: false }
  expect bid.your_losses() == [:power]
}

test "a company is warned of its own forced sale, and of no other's" {
  outlook = Outlook(replay(first_town, [purchase(:ladders, 51, :power)]))
  expect outlook.forced_sale(:ladders) is some((:slump, :sold(:ladders, 146, _)))
  for company in Company.all {
    if outlook.forced_sale(company) is some((_, news)) {
      expect news is :sold(seller, _, _) and seller == company
    }
  }

  expect outlook.forced_sale(:power) is none
}
