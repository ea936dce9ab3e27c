// The form for buying shares, which says what would come of a purchase before it's made.
import ../rules/cast { Company, Holder }
import ../rules/control { agents, majority, ownership, votes }
import ../rules/deals { Count, Deal, Quote, quote }
import ../rules/game { Game }
import ../rules/outlook { Outlook }
import ../rules/rivals { safe_majority }
import ../rules/town { Town }
import ../words { dollars, name_of, percent, the }
import ./advice { explain, means, shares_to_reach, suggested_buyer, suggested_count }
import ./fields { CountField, HolderField, Preset }
import ./warnings { Verdict }

type Prospect = allowed(deal: Deal, terms: Quote, after: Game) | refused(reason: Text)

fn weigh(game: Game, buyer: Holder, company: Company, typed: Count?) -> Prospect {
  count = typed else return :refused("Choose from 1 to 100 shares.")
  deal = Deal { holder: buyer, company, count }
  after = game.after(:buy(deal)) catch refusal { return :refused(explain(refusal)) }
  terms = quote(game.town, :you, deal) catch _ { panic("a deal that was made has a quote") }
  :allowed(deal, terms, after)
}

pub view BuyForm(game: Game, company: Company, on.buy: Deal) {
  var count: Count? = suggested_count(game.town, company)
  var chosen_buyer: Holder? = none
  live town = game.town
  live buyer = @chosen_buyer else suggested_buyer(@town, company, suggested_count(@town, company))
  live prospect = weigh(game, @buyer, company, @count)

  <form class="deal" on.submit={if @prospect is :allowed(deal, _, _) { on.buy(deal) }}>
    <HolderField
      label="Buyer"
      holders={agents(@town.register, :you)}
      chosen={@buyer}
      on.choose={@chosen_buyer = value}
    >
      view describe(holder) { "{name_of(holder)}, {means(@town, holder)}" }
    </HolderField>
    <CountField count={edit @count}>
      for (aim, label) in [(majority, "Control"), (safe_majority, "Raid-proof")] key aim {
        needed = shares_to_reach(@town, company, aim) else continue
        <Preset label={label} shares={needed} count={edit @count}/>
      }
    </CountField>
    <div class="prospect" role="status">
      match @prospect {
        :allowed(deal, terms, after) => {
          <Outcome before={@town} after={after} deal={deal} terms={terms}/>
        }
        :refused(reason) => <p class="refusal">{reason}</p>
      }
    </div>
    if @prospect is :allowed(_, terms, _) {
      <button id="buy" class="primary">
        "{if terms.pried is none { "Buy" } else { "Raid" }} for {dollars(terms.cost)}"
      </button>
    } else {
      <button id="buy" class="primary" disabled>"Buy"</button>
    }
  </form>
}

view Outcome(before: Town, after: Game, deal: Deal, terms: Quote) {
  live borrowed = after.town.loan(deal.holder) - before.loan(deal.holder)
  live your_votes = votes(after.town.register, :you, deal.company)
  live your_part = percent(ownership(after.town.register, :you, deal.company))

  <p>
    if @your_votes >= majority {
      "You'd " <b>"command it"</b> " with {@your_votes} votes, and own {@your_part}. "
    } else {
      "You'd have {@your_votes} of the {majority} votes that you need, and own {@your_part}. "
    }
    if terms.pried is some(pried) {
      "This pries {pried.count} from {the(pried.from)}, so each share costs {dollars(terms.price)}. "
    }
    if @borrowed > 0 {
      <b class="borrowing">"It takes a loan of {dollars(@borrowed)}."</b>
    }
  </p>
  <Verdict trials={Outlook(after).trials}/>
}
