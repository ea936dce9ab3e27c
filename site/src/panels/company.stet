// The card for the company that's selected: who holds it, and what's in its books.
import ../rules/cast { Company, Temper, Tycoon }
import ../rules/control { controller, ownership }
import ../rules/distress { cents_earned, selling_order }
import ../rules/town { Town }
import ../words { dollars, percent, the }
import ./shareholders { Shareholders }

table describe(temper: Temper) -> Str {
  :steady   => "A steady trade, which pays even in a crash."
  :ordinary => "An ordinary trade, which loses a little in a crash."
  :fickle   => "A fickle trade: rich in a boom, ruinous in a crash."
}

table allegiance(master: Tycoon?) -> Str {
  some(:you)   => "Yours"
  some(:vane)  => "Mrs. Vane's"
  some(:grubb) => "Col. Grubb's"
  none         => "Independent"
}

// How far a company's loan is over its limit, if it is.
fn excess_loan(town: Town, company: Company) -> Int? {
  spec over = town.loan(:company(company)) - town.credit_limit(:company(company))
  claim if over > 0 { result == over } else { result is none }

  spare = town.spare(:company(company))
  if spare < 0 { -spare } else { none }
}

// Once the game is over, the card says nothing of a year to come.
pub view CompanyCard(town: Town, company: Company, is_over: Bool, children: view()) {
  live master = controller(town.register, company)

  <article class="company-card camp-{@master?.name else "none"}">
    <header>
      <h2>{company.title}</h2>
      <span class="allegiance">{allegiance(@master)}</span>
      <p>{describe(company.temper)}</p>
    </header>
    <div><Shareholders town={town} company={company}/></div>
    <Books town={town} company={company}/>
    if excess_loan(town, company) is some(excess) {
      <p class="over-limit">
        <b>"Its loan is {dollars(excess)} over its limit."</b>
        if not is_over { " The bank will look again at the year's end." }
      </p>
    }
    <Debts town={town} company={company}/>
    children()
    <Holdings town={town} company={company} is_over={is_over}/>
  </article>
}

view Books(town: Town, company: Company) {
  live cash = town.cash(:company(company))

  <dl class="books">
    <div><dt>"A share"</dt><dd>{dollars(town.price(company))}</dd></div>
    <div><dt>"Works"</dt><dd>{dollars(town.weather.works_value(company))}</dd></div>
    <div><dt>"Last profit"</dt><dd>{dollars(town.profit(company))}</dd></div>
    <div class.owing={@cash < 0}>
      <dt>
        if @cash < 0 { "Loan" } else { "Cash" }
      </dt>
      <dd>{dollars(@cash.abs())}</dd>
    </div>
    <div><dt>"Loan limit"</dt><dd>{dollars(town.credit_limit(:company(company)))}</dd></div>
    <div class="your-part">
      <dt>"You own"</dt><dd>{percent(ownership(town.register, :you, company))}</dd>
    </div>
  </dl>
}

// What the company owes, and then what it's owed.
view Debts(town: Town, company: Company) {
  live ious =
    town.ious.all.filter(it => it.involves(company)).sorted_by(it => it.borrower != company)

  if not @ious.is_empty() {
    <ul class="ious" aria-label="IOUs">
      for iou in @ious key iou.sides() {
        <li>
          <span>
            if iou.borrower == company {
              "It owes {the(iou.lender)} "
            } else {
              "The {iou.borrower.title} owes it "
            }
          </span>
          <b>{dollars(iou.amount)}</b>
        </li>
      }
    </ul>
  }
}

view Holdings(town: Town, company: Company, is_over: Bool) {
  live order = selling_order(town, :company(company))

  if not @order.is_empty() {
    <section class="holdings">
      <h3>"What it holds"</h3>
      <ol>
        for held in @order {
          <li>
            <span>"{town.held(:company(company), held)} of the {held.title} "</span>
            <span>"earned {dollars(cents_earned(town, :company(company), held) / 100)}"</span>
          </li>
        }
      </ol>
      if not is_over {
        <small>"Short of cash, it sells whichever earned it least that year."</small>
      }
    </section>
  }
}
