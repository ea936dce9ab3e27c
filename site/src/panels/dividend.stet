// Choosing how much one of your companies pays out.
import ../rules/cast { Company }
import ../rules/town { Payout, Town }

table describe(payout: Payout) -> Str {
  :nothing => "It keeps its profit, to pay off loans or to buy with."
  :half    => "Half of its profit goes to its shareholders."
  :whole   => "All of its profit goes to its shareholders."
  :strip   => "All of its profit and its cash go to its shareholders."
}

pub view DividendPicker(town: Town, company: Company, on.choose: Payout) {
  live chosen = town.payout(company)

  <div class="dividend">
    <span id="dividend-label">"Dividend"</span>
    <div class="segmented" role="group" aria-labelledby="dividend-label">
      for payout in Payout.all {
        <button
          class="small"
          aria-pressed={payout == @chosen}
          on.click={if payout != @chosen { on.choose(payout) }}
        >
          {payout.title}
        </button>
      }
    </div>
    <small>
      if town.ious.is_debtor(company) {
        "It pays no dividend while it owes an IOU. Its setting is kept."
      } else {
        {describe(@chosen)}
      }
    </small>
  </div>
}
