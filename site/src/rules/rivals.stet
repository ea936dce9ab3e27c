// How the two rivals play. Each announces one bid at the start of a year, and makes it at the end.
import ./cast { Company, Holder, Tycoon }
import ./control { controller, agents, majority, say, votes }
import ./deals { Count, Deal, buy, may_buy, raid_limit, quote }
import ./standing { commanded }
import ./town { Payout, Town }

// A holding that no single raid can break.
pub const safe_majority: Int = majority + raid_limit

pub data Plan { tycoon: Tycoon, buyer: Holder, company: Company }

// `nerve` is the percentage of a buyer's credit that they'll plan to use, `aim` is how many votes
// they like to have, and `spite` is how much they prize a dollar that you lose. The two dine
// together, and neither plans a raid on their `friend`.
data Style { nerve: Int, aim: Int, spite: Int, friend: Tycoon }

table style_of(rival: Tycoon) -> Style {
  :vane => Style { nerve: 60, aim: safe_majority, spite: 2, friend: :grubb }
  else  => Style { nerve: 100, aim: majority, spite: 0, friend: :vane }
}

// The deal that would carry out a plan, or none if the plan has been foiled. A rival who can't get
// all the shares that they'd like will settle for a bare majority.
pub fn Plan.deal(self, town: Town) -> Deal? {
  claim if result is some(deal) {
    deal.holder == @buyer and deal.company == @company and may_buy(town, @tycoon, deal)
  }

  held = votes(town.register, @tycoon, @company)
  if held >= majority { return none }
  for aim in [style_of(@tycoon).aim, majority] {
    deal = Deal { holder: @buyer, company: @company, count: try Count.of(aim - held) }
    _ = quote(town, @tycoon, deal) catch _ { continue }
    return deal
  }

  none
}

// The town as it would be after a plan, or none if the plan has been foiled.
pub fn Plan.outcome(self, town: Town) -> Town? {
  var after = copy town
  _ = buy(edit after, @tycoon, try @deal(town)) catch _ { return none }
  after
}

// Col. Grubb has heard Mrs. Vane's plan when he makes his own.
pub fn make_plans(town: Town) -> List<Plan> {
  // Nobody ever bids in your name, and each rival bids at most once.
  claim every plan in result { plan.tycoon != :you }
  claim every rival: Tycoon { result.count(plan => plan.tycoon == rival) <= 1 }

  var plans = List<Plan>(), expected = copy town
  for rival in [Tycoon.vane, :grubb] {
    plan = best_plan(expected, rival) else continue
    if plan.outcome(expected) is some(after) { expected = after }
    plans.push(plan)
  }

  plans
}

fn best_plan(town: Town, rival: Tycoon) -> Plan? {
  claim if result is some(plan) { plan.tycoon == rival }

  var best: Plan? = none, best_score = (0, 0)
  for buyer in agents(town.register, rival) {
    for company in Company.all {
      plan = Plan { tycoon: rival, buyer, company }
      score = appraise(town, plan) else continue
      if score > best_score { (best, best_score) = (some(plan), score) }
    }
  }

  best
}

// A plan is judged by what it gains, and then by what the buyer would have to spare.
fn appraise(town: Town, plan: Plan) -> (Int, Int)? {
  after = try plan.outcome(town)
  style = style_of(plan.tycoon)
  if after.loan(plan.buyer) * 100 > after.credit_limit(plan.buyer) * style.nerve { return none }
  if commanded(after, style.friend) < commanded(town, style.friend) { return none }
  gained = commanded(after, plan.tycoon) - commanded(town, plan.tycoon)
  harm = commanded(town, :you) - commanded(after, :you)
  (gained + style.spite * harm, after.spare(plan.buyer))
}

// Only dividend policies have changed, and none of yours.
pub spec fn only_others_chose(before: Town, after: Town) -> Bool {
  identical(after, Town { ..before, payouts: after.payouts }) and every company: Company {
    say(before.register, :you, company) < 51 or after.payout(company) == before.payout(company)
  }
}

// Sets the dividend of every company but yours. Their boards pay off their loans first.
pub fn set_other_payouts(edit town: Town) {
  claim only_others_chose(old town, town)

  for company in Company.all {
    town.payouts[Int(company)] = match controller(town.register, company) {
      some(:you) => continue
      else => if town.loan(:company(company)) > 0 { :nothing } else { :half }
    }
  }
}
