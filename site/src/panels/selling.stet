// The form for selling shares, to the townsfolk or to your own side.
import ../rules/cast { Company, Holder }
import ../rules/control { agents, majority, votes }
import ../rules/deals { Count, Deal }
import ../rules/game { Game, Move }
import ../rules/report { losses_between }
import ../rules/town { Town }
import ../words { cash_or_loan, dollars, list_of, name_of, shares, the, with_or_owing }
import ./advice { ask_for_count }
import ./fields { CountField, HolderField, Preset }
import ./form { MoveForm }

pub view SellForm(game: Game, company: Company, on.play: Move) {
  live sellers = agents(game.town.register, :you).filter(it => game.town.held(it, company) > 0)

  if @sellers.is_empty() {
    <p class="prospect">"Neither you nor your companies hold any shares of the {company.title}."</p>
  } else {
    <Sale game={game} company={company} sellers={@sellers} on.play={on.play(value)}/>
  }
}

view Sale(game: Game, company: Company, sellers: [Holder], on.play: Move) {
  var count: Count? = 1
  var seller = sellers[0]
  var buyer = Holder.townsfolk
  live buyers = [Holder.townsfolk] + agents(game.town.register, :you).filter(it => it != @seller)
  live held = game.town.held(@seller, company)
  live surplus = Count.of(min(@held, votes(game.town.register, :you, company) - majority))

  fn choose_seller(holder: Holder) {
    @seller = holder
    if @buyer == holder { @buyer = :townsfolk }
  }

  <MoveForm
    game={game}
    entry={@count.map(count => Deal { holder: @seller, company, count })}
    to_move={deal => if @buyer == :townsfolk {
      Move.sell(deal)
    } else {
      :sell_inside(deal, @buyer)
    }}
    hint={ask_for_count(@held)}
    button_id="sell"
    verb="Sell"
    on.play={on.play(value)}
  >
    <HolderField label="Seller" holders={sellers} chosen={@seller} on.choose={choose_seller(value)}>
      view describe(holder) {
        "{name_of(holder)}, with {shares(game.town.held(holder, company))}"
      }
    </HolderField>
    <HolderField
      id="buyer"
      label="Buyer"
      holders={@buyers}
      chosen={@buyer}
      on.choose={@buyer = value}
    >
      view describe(holder) {
        if holder == :townsfolk {
          {name_of(holder)}
        } else {
          "{name_of(holder)}, {with_or_owing(game.town.cash(holder))}"
        }
      }
    </HolderField>
    <CountField count={edit @count}>
      for (amount, label) in [(@surplus, "Spare"), (Count.of(@held), "All")] key label {
        preset = amount else continue
        <Preset label="{label}: {preset}" number={preset} field={edit @count}/>
      }
    </CountField>
    view outcome(_, after) {
      if @buyer == :townsfolk {
        <SaleToTownsfolk before={game.town} after={after.town}/>
      } else {
        <InsideSale seller={@seller} buyer={@buyer} after={after.town}/>
      }
    }
    view offer(_, after) {
      "Sell for {dollars(after.town.cash(@seller) - game.town.cash(@seller))}"
    }
  </MoveForm>
}

view SaleToTownsfolk(before: Town, after: Town) {
  live lost = losses_between(before, after).map(loss => loss.company)

  "A sale doesn't use up a purchase. "
  if not @lost.is_empty() {
    <b class="refusal">"You'd lose control of {list_of(@lost)}."</b>
  }
}

view InsideSale(seller: Holder, buyer: Holder, after: Town) {
  "This would leave {the(seller)} with {cash_or_loan(after.cash(seller))}, and {the(buyer)} with "
  "{cash_or_loan(after.cash(buyer))}. It takes a purchase."
}
