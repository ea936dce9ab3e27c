// The form for selling shares, to the townsfolk or to your own side.
import ../rules/cast { Company, Holder }
import ../rules/control { agents, majority, votes }
import ../rules/deals { Count, Deal }
import ../rules/game { Game, Move }
import ../rules/outlook { Outlook }
import ../rules/report { losses_between }
import ../words { dollars, list_of, name_of, shares, the }
import ./advice { ask_for_count, explain, means, purse }
import ./fields { CountField, HolderField, Preset }
import ./warnings { Verdict }

pub view SellForm(game: Game, company: Company, on.sell: Move) {
  live sellers = agents(game.town.register, :you).filter(it => game.town.held(it, company) > 0)

  if @sellers.is_empty() {
    <p class="prospect">"Neither you nor your companies hold any shares of the {company.title}."</p>
  } else {
    <Form game={game} company={company} sellers={@sellers} on.sell={on.sell(value)}/>
  }
}

type Prospect = allowed(move: Move, after: Game) | refused(reason: Text)

fn weigh(game: Game, seller: Holder, buyer: Holder, company: Company, typed: Count?) -> Prospect {
  count = typed else return :refused(ask_for_count(game.town.held(seller, company)))
  deal = Deal { holder: seller, company, count }
  move: Move = if buyer == :townsfolk { :sell(deal) } else { :sell_inside(deal, buyer) }
  after = game.after(move) catch refusal { return :refused(explain(refusal)) }
  :allowed(move, after)
}

view Form(game: Game, company: Company, sellers: [Holder], on.sell: Move) {
  var count: Count? = 1
  var seller = sellers[0]
  var buyer = Holder.townsfolk
  live buyers = [Holder.townsfolk] + agents(game.town.register, :you).filter(it => it != @seller)
  live held = game.town.held(@seller, company)
  live surplus = Count.of(min(@held, votes(game.town.register, :you, company) - majority))
  live prospect = weigh(game, @seller, @buyer, company, @count)

  fn choose_seller(holder: Holder) {
    @seller = holder
    if @buyer == holder { @buyer = :townsfolk }
  }

  <form class="deal" on.submit={if @prospect is :allowed(move, _) { on.sell(move) }}>
    <HolderField label="Seller" holders={sellers} chosen={@seller} on.choose={choose_seller(value)}>
      view describe(holder) {
        "{name_of(holder)}, with {shares(game.town.held(holder, company))}"
      }
    </HolderField>
    <HolderField
      id="buyer"
      label="Buyer"
      holders={@buyers}
      chosen={@buyer}
      on.choose={@buyer = value}
    >
      view describe(holder) {
        if holder == :townsfolk {
          {name_of(holder)}
        } else {
          "{name_of(holder)}, {means(game.town, holder)}"
        }
      }
    </HolderField>
    <CountField count={edit @count}>
      for (amount, label) in [(@surplus, "Spare"), (Count.of(@held), "All")] key label {
        preset = amount else continue
        <Preset label={label} shares={preset} count={edit @count}/>
      }
    </CountField>
    <div class="prospect" role="status">
      match @prospect {
        :allowed(:sell(_), after) => <Outcome before={game} after={after}/>
        :allowed(_, after) => <InsideOutcome seller={@seller} buyer={@buyer} after={after}/>
        :refused(reason) => <p class="refusal">{reason}</p>
      }
    </div>
    if @prospect is :allowed(_, after) {
      <button id="sell" class="primary">
        "Sell for {dollars(after.town.cash(@seller) - game.town.cash(@seller))}"
      </button>
    } else {
      <button id="sell" class="primary" disabled>"Sell"</button>
    }
  </form>
}

view Outcome(before: Game, after: Game) {
  live lost = losses_between(before.town, after.town).map(loss => loss.company)

  <p>
    "A sale doesn't use up a purchase. "
    if not @lost.is_empty() {
      <b class="refusal">"You'd lose control of {list_of(@lost)}."</b>
    }
  </p>
  <Verdict trials={Outlook(after).trials}/>
}

view InsideOutcome(seller: Holder, buyer: Holder, after: Game) {
  <p>
    "This would leave {the(seller)} with {purse(after.town, seller)}, and {the(buyer)} with "
    "{purse(after.town, buyer)}. It takes a purchase."
  </p>
  <Verdict trials={Outlook(after).trials}/>
}
