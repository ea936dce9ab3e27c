// The form for buying shares.
import ../rules/cast { Company, Holder }
import ../rules/control { agents, majority, ownership, votes }
import ../rules/deals { Count, Deal, Quote, quote }
import ../rules/game { Game, Move }
import ../rules/register { shares_issued }
import ../rules/rivals { safe_majority }
import ../rules/town { Town }
import ../words { dollars, name_of, percent, the, with_or_owing }
import ./advice { ask_for_count, shares_to_reach, suggested_buyer, suggested_count }
import ./fields { CountField, HolderField, Preset }
import ./form { MoveForm }

pub view BuyForm(game: Game, company: Company, on.play: Move) {
  var count: Count? = suggested_count(game.town, company)
  var chosen_buyer: Holder? = none
  live town = game.town
  live buyer = @chosen_buyer else suggested_buyer(@town, company, suggested_count(@town, company))

  <MoveForm
    game={game}
    entry={@count.map(count => Deal { holder: @buyer, company, count })}
    to_move={deal => Move.buy(deal)}
    hint={ask_for_count(shares_issued)}
    button_id="buy"
    verb="Buy"
    on.play={on.play(value)}
  >
    <HolderField
      label="Buyer"
      holders={agents(@town.register, :you)}
      chosen={@buyer}
      on.choose={@chosen_buyer = value}
    >
      view describe(holder) { "{name_of(holder)}, {with_or_owing(@town.cash(holder))}" }
    </HolderField>
    <CountField count={edit @count}>
      for (aim, label) in [(majority, "Control"), (safe_majority, "Raid-proof")] key aim {
        needed = shares_to_reach(@town, company, aim) else continue
        <Preset label="{label}: {needed}" number={needed} field={edit @count}/>
      }
    </CountField>
    view outcome(deal, after) {
      <Purchase before={@town} after={after.town} deal={deal}/>
    }
    view offer(deal, _) {
      terms = terms_of(@town, deal)
      "{if terms.pried is none { "Buy" } else { "Raid" }} for {dollars(terms.cost)}"
    }
  </MoveForm>
}

fn terms_of(town: Town, deal: Deal) -> Quote {
  quote(town, :you, deal) catch _ { panic("a deal that's allowed has a quote") }
}

view Purchase(before: Town, after: Town, deal: Deal) {
  live terms = terms_of(before, deal)
  live borrowed = after.loan(deal.holder) - before.loan(deal.holder)
  live your_votes = votes(after.register, :you, deal.company)
  live your_part = percent(ownership(after.register, :you, deal.company))

  if @your_votes >= majority {
    "You'd " <b>"command it"</b> " with {@your_votes} votes, and own {@your_part}. "
  } else {
    "You'd have {@your_votes} of the {majority} votes that you need, and own {@your_part}. "
  }
  if @terms.pried is some(pried) {
    "This pries {pried.count} from {the(pried.from)}, so each share costs {dollars(@terms.price)}. "
  }
  if @borrowed > 0 {
    <b class="borrowing">"It takes a loan of {dollars(@borrowed)}."</b>
  }
}
