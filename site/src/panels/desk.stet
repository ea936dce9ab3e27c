// The panel beside the picture, where you make your moves.
import widgets/tabs
import ../rules/control { controls }
import ../rules/game { Game }
import ../selection
import ../session
import ../words { kind_of_year }
import ./borrowing { BorrowForm, RepayForm }
import ./buying { BuyForm }
import ./company { CompanyCard }
import ./dividend { DividendPicker }
import ./headlines { story }
import ./selling { SellForm }

table Side | title: Str {
  buy      | "Buy shares"
  sell     | "Sell shares"
  borrow   | "Borrow"
  repay    | "Repay"
}

pub view Dealing(game: Game) {
  live company = selection.company

  <div class="papers">
    <CompanyCard town={game.town} company={@company} is_over={false}>
      for iou in session.outlook.calls().filter(it => it.involves(@company)) key iou.sides() {
        <p class="call"><b>"At the year's end: "</b>{story(:called(iou))}</p>
      }
      for (weather, news) in session.outlook.forced_sales(@company) key weather {
        <p class="peril"><b>"In {kind_of_year(weather)}: "</b>{story(news)}</p>
      }
      if controls(game.town.register, :you, @company) {
        <DividendPicker
          town={game.town}
          company={@company}
          on.choose={session.play(:set_payout(@company, value))}
        />
      }
      <Forms key={@company} game={game}/>
    </CompanyCard>
  </div>
  <footer class="desk-actions">
    <p class="purchases">"{game.purchases_left.with_noun("purchase", "purchases")} left"</p>
    <button disabled={not game.can_undo()} on.click={session.undo()}>"Undo"</button>
    <button id="end-year" class="ink" on.click={session.close_year()}>"End {game.year()}"</button>
  </footer>
}

// A company's card once the game is over, when there are no moves to make.
pub view ClosedBooks(game: Game) {
  claim never uses Storage.set

  <div class="papers">
    <p class="dateline">"New Year's Day {game.year()}"</p>
    <CompanyCard town={game.town} company={selection.company} is_over={true}/>
  </div>
  <footer class="desk-actions">
    <button id="close-books" class="ink" on.click={selection.back_to_the_reckoning()}>
      "Back to the reckoning"
    </button>
  </footer>
}

view Forms(game: Game) {
  var chosen = Side.buy
  live sides = if controls(game.town.register, :you, selection.company) {
    Side.all.list()
  } else {
    [Side.buy, :sell]
  }

  live side = if @sides.has(@chosen) { @chosen } else { Side.buy }

  // A form starts afresh whenever shares or money may have moved, but not when a dividend is set.
  live round = (game.number, game.moves.filter(move => move is not :set_payout(_, _)))

  <div class="forms">
    <tabs.Tabs
      id="side"
      aria-label="Deal"
      items={@sides}
      selected={@side}
      on.select={@chosen = value}
    >
      view label(tab) { {tab.title} }
    </tabs.Tabs>
    <tabs.Panel id="side">
      match @side {
        :buy => <BuyForm
          key={@round}
          game={game}
          company={selection.company}
          on.play={session.play(value)}
        />
        :sell => <SellForm
          key={@round}
          game={game}
          company={selection.company}
          on.play={session.play(value)}
        />
        :borrow => <BorrowForm
          key={@round}
          game={game}
          company={selection.company}
          on.play={session.play(value)}
        />
        :repay => <RepayForm
          key={@round}
          game={game}
          company={selection.company}
          on.play={session.play(value)}
        />
      }
    </tabs.Panel>
  </div>
}
