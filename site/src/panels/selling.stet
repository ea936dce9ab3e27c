// The form for selling shares to the townsfolk.
import ../rules/cast { Company, Holder }
import ../rules/control { agents, majority, votes }
import ../rules/deals { Count, Deal }
import ../rules/game { Game }
import ../rules/outlook { Outlook }
import ../rules/report { losses_between }
import ../words { dollars, list_of, name_of, shares }
import ./fields { CountField, HolderField, Preset }
import ./warnings { Verdict }

pub view SellForm(game: Game, company: Company, on.sell: Deal) {
  live sellers = agents(game.town.register, :you).filter(it => game.town.held(it, company) > 0)

  if @sellers.is_empty() {
    <p class="prospect">"Neither you nor your companies hold any shares of the {company.title}."</p>
  } else {
    <Form game={game} company={company} sellers={@sellers} on.sell={on.sell(value)}/>
  }
}

fn after_sale(game: Game, deal: Deal?) -> Game? {
  game.after(:sell(try deal)) catch _ { return none }
}

view Form(game: Game, company: Company, sellers: [Holder], on.sell: Deal) {
  var count: Count? = 1
  var seller = sellers[0]
  live held = game.town.held(@seller, company)
  live surplus = Count.of(min(@held, votes(game.town.register, :you, company) - majority))
  live deal = @count.map(it => Deal { holder: @seller, company, count: it })
  live after = after_sale(game, @deal)

  <form class="deal" on.submit={if @deal is some(deal) and @after is not none { on.sell(deal) }}>
    <HolderField label="Seller" holders={sellers} chosen={@seller} on.choose={@seller = value}>
      view describe(holder) {
        "{name_of(holder)}, with {shares(game.town.held(holder, company))}"
      }
    </HolderField>
    <CountField count={edit @count}>
      for (amount, label) in [(@surplus, "Spare"), (Count.of(@held), "All")] key label {
        preset = amount else continue
        <Preset label={label} shares={preset} count={edit @count}/>
      }
    </CountField>
    <div class="prospect" role="status">
      if @after is some(after) {
        <Outcome before={game} after={after}/>
      } else {
        <p class="refusal">"Choose from 1 to {shares(@held)}."</p>
      }
    </div>
    if @after is some(after) {
      <button id="sell" class="primary">
        "Sell for {dollars(after.town.cash(@seller) - game.town.cash(@seller))}"
      </button>
    } else {
      <button id="sell" class="primary" disabled>"Sell"</button>
    }
  </form>
}

view Outcome(before: Game, after: Game) {
  live lost = losses_between(before.town, after.town).map(loss => loss.company)

  <p>
    "A sale doesn't use up a purchase. "
    if not @lost.is_empty() {
      <b class="refusal">"You'd lose control of {list_of(@lost)}."</b>
    }
  </p>
  <Verdict trials={Outlook(after).trials}/>
}
