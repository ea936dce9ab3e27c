// The rules, and a word of advice for the first two purchases.
import widgets/dialog
import ../rules/cast { Company }
import ../rules/control { empire }
import ../rules/deals { raid_limit }
import ../rules/founding { earliest_slump, last_year, latest_slump }
import ../rules/distress { fire_sale_percent }
import ../rules/game { Game }
import ../rules/lending { iou_percent }
import ../rules/rivals { safe_majority }
import ../rules/weather { Weather }
import ../rules/year { interest_percent }
import ../words { dollars }

pub view Coach(game: Game) {
  live yours = empire(game.town.register, :you)

  if not game.reports.is_empty() or game.purchases_left == 0 { return }
  if @yours == [Company.ladders] {
    <p class="coach">
      <b>"Command the whole town, and keep it through the crash of {last_year}. "</b>
      "You have 51 of the Ladder Factory's 100 shares, so all of its cash is yours to spend. "
      "Pick a building in the street, and buy 51 shares of that."
    </p>
  } else if @yours.last() is some(bought) {
    <p class="coach">
      <b>
        "Now the {bought.title}'s {dollars(game.town.cash(:company(bought)))} is yours to spend too. "
      </b>
      "Pick another building, and let the {bought.title} buy it. The gold in each is the part that you own."
    </p>
  }
}

pub view Help(on.close) {
  <dialog.Dialog class="help" aria-labelledby="help-title" on.close={on.close()}>
    <h2 id="help-title" tabindex="-1" autofocus>"How to play"</h2>
    <p>
      "Command as much of Little Teetering as you can, and still have it after the crash of {last_year}."
    </p>
    <dl>
      <Rule title="Control">
        "Every company has 100 shares. You control it with 51, counting your own and those of the "
        "companies that you control. No company may own a piece of itself, however long the chain."
      </Rule>
      <Rule title="Buying">
        "You get two purchases a year, made by you or by any of your companies. A share costs a "
        "hundredth of the company's works, cash, holdings and what it's owed, less its loan and IOUs. "
        "You can sell to the townsfolk at any time."
      </Rule>
      <Rule title="Loans">
        "A company borrows what it lacks, at {interest_percent}%, up to half of the value of its works and "
        "holdings. The profit that it keeps pays the loan off."
      </Rule>
      <Rule title="Dividends">
        "They go to every shareholder, from the top of the ladder down, and can rescue a rung below in "
        "the same year. But the townsfolk take their part at every step."
      </Rule>
      <Rule title="Raids">
        "When the townsfolk run out, a buyer can pry up to {raid_limit} more shares from one other holder, and "
        "pays half as much again for the lot. No single raid can break a stake of {safe_majority}. A tycoon's own "
        "shares are safe until they're down to one company."
      </Rule>
      <Rule title="Bad years">
        "A slump between {earliest_slump} and {latest_slump} cuts works to {Weather.slump.prices}% of their worth, and the crash to "
        "{Weather.crash.prices}%. A company that's then over its loan limit is short of cash. It sells its least "
        "profitable holding first, at {fire_sale_percent}% of the price, and all that stood on it may fall. "
        "It sells just enough to raise its shortfall. Selling lowers its limit too, and if it's still "
        "over, the bank waits until the next year's end."
      </Rule>
      <Rule title="IOUs">
        "You or any of your companies can lend cash to another of them, unless the lender owes it. That "
        "takes a purchase, and pays off the borrower's loan first. Lending again adds to the IOU. It counts "
        "in full in both share prices, but the bank ignores it, it has no votes, and it can't be sold or "
        "called in to raise cash. Repay any part at any time, within the loan limit, without using a purchase."
      </Rule>
      <Rule title="Interest and calls">
        "At the year's end, after the bids and before any dividend or forced sale, an IOU pays its lender "
        "{iou_percent}%. If you no longer control both sides, it's called: the borrower pays it all, even beyond "
        "its loan limit, which can force a sale. Control that's lost in a forced sale brings the call a year "
        "later, unless you win it back. A company that still owes an IOU pays no dividend."
      </Rule>
      <Rule title="Selling to your side">
        "To move a stake to another rung, sell it to yourself or to a company that you control, so long as that "
        "makes no circle. It takes a purchase. The buyer pays the usual price, never a raid's: a company borrows "
        "what it lacks, within its limit with the new shares counted, and you need the cash. The money pays off "
        "the seller's loan first. No share price or IOU changes, and your rivals never do it."
      </Rule>
      <Rule title="Forecasts">
        "Under the picture, and in each form, they say how many of your companies you'd keep if this year were "
        "one of the bad years to come. The weather decides which holding is sold first, so a good year can cost "
        "you more. Before {last_year}, a fair year or a boom is shown too, in red, whenever it would leave you fewer "
        "than every bad year that's shown. No forecast hints at the weather that's really coming."
      </Rule>
    </dl>
    <p class="advice">
      <b>"Advice. "</b>
      "Every loss above lands on the bottom rung, so keep the Ladder Factory's loan small. "
      "A red triangle marks a company that one of the forecasts would force to sell, and a blue note is an IOU."
    </p>
    <button class="ink" on.click={on.close()}>"Back to the town"</button>
  </dialog.Dialog>
}

view Rule(title: Str, children: view()) {
  <div><dt>{title}</dt><dd>children()</dd></div>
}
