# Nothing to Lean On

A game about companies that own companies. You hold 51 of the Ladder Factory's 100 shares, so all
of its cash is yours to spend on 51 shares of something else, whose cash buys the next. Command as
much of the town of Little Teetering as you can between 1922 and 1929, fend off two rival tycoons,
and see whether the ladder stands through the crash.

It's a web page of HTML and SVG, written in Stet. Stet's pages are experimental, and this one has
been tried only in Chromium.

    stet run --watch    # serves it at http://127.0.0.1:8080, and needs Node 22.15 or later
    stet prove          # proves the claims
    stet test           # runs the tests, some of them in Chromium
    stet release        # writes the site to site/dist

## How to play

- **Press a building** to see its books, buy or sell its shares, or set its dividend if it's yours.
  You get two purchases a year, and the form says what each would do before you make it.
- **Move a stake to another rung.** "Sell shares" has a choice of buyer, and the rules are under
  "Selling to your own side" below.
- **Prop up one company with another's money.** The card of a company that you control has "Borrow"
  and "Repay", and the rules are under "IOUs" below.
- **Red is what you command, and gold is what you own.** Press "You own" to shrink every building to
  your part of it. A ladder sways more as its loans near their limit.
- **A loan that's over its limit** is noted on the company's card, whoever controls it: by how much,
  and, until the game is over, that the bank will look again at the year's end.
- **Watch the rivals.** Each announces a bid under the picture, and makes it when you end the year.
- **Shake the ladder** to rehearse any year that has a forecast. It changes nothing, and the rules
  are under "Forecasts" below.
- **Undo** takes back this year's moves, and a past year at the top of the page takes you back to
  it. The page asks before it goes back, starts a town again or leaves one.
- **The game is saved in the browser,** and every tab plays the same one. A move in another tab
  withdraws a question that's open. If a save can't be restored, see "A damaged save" below.
- **By keyboard,** whatever Tab or Shift+Tab reaches comes into view, clear of the bar that has Undo.
  If it's too tall to fit, as much shows as can. The bar then never hides the control that has the
  focus, unless you scroll it there by hand.
- **The first town, no. 12, can be won outright,** and others may not be. In any other town, the top
  of the page and the reckoning offer a way back to it, which asks first and starts 1922 afresh.
- **When the game is over,** the reckoning always shows first. Press a building, or its name in the
  ledger, to see its card as it stands on New Year's Day 1930, with no moves and no warnings. "Back
  to the reckoning" then has the focus, so one click or Enter brings the reckoning back.

"How to play", on the page, has the rules for prices, loans, dividends, raids, IOUs, selling to your
own side and forecasts.

## Forecasts

A forecast says how many of your companies you'd keep if you ended the year now, in one kind of
weather. It's red if you'd lose any. The strip under the picture has them for the town as it stands,
and each form has them for the town as its deal would leave it.

- **Each bad year that's still to come** has one: the slump until it has happened, and the crash.
- **Before 1929, a fair year or a boom** has one too, just when it would leave you fewer of your
  companies than every one of those bad years. That can happen because the weather decides which
  holding is the least profitable, and so which is sold first.
- **They give no hint of the weather that's really coming.** They're in a fixed order, from a boom
  to the crash, and a fair year or a boom is shown even in a year that can't be one.
- **A company's card says what it would be forced to sell** in a fair year or a boom that's shown,
  and in the first bad year that would force it to. Its building then has a red triangle.

This always holds:

- Ending a year never leaves you fewer of the companies that you had than the worst forecast said.

## Selling to your own side

- **The buyer** in "Sell shares" starts at the townsfolk, and a sale to them takes no purchase. The
  other choices are you and any company that you control, apart from the seller.
- **The seller** is you or a company that you control, and can sell from 1 share up to all that it
  holds. A sale that would make a circle is refused, as any such purchase is.
- **The price** is the usual one. It's never a raid, however few shares the townsfolk have.
- **The buyer pays as in any purchase.** A company borrows what it lacks, within its limit with the
  new shares counted, and you need the cash. The money pays off the seller's loan first. IOUs stay as
  they are.
- **It takes one of the year's two purchases.** Rivals never do it.
- **The form says beforehand** what cash or loan each side would have and its forecasts of what
  you'd keep, or why the sale is refused.

These always hold:

- Such a sale moves just those shares and their price between the two. Nobody else's shares or money
  change.
- It changes no share price.
- A game with no such sale plays out exactly as it did before there were any.

## IOUs

A "loan" is always the bank's. What one of your companies borrows from you or from another is an IOU.

- **Lending.** You, or a company that you control, can lend to another company that you control,
  anywhere on the ladder. Rivals never lend. The amount is whole dollars, from $1 up to the lender's
  cash, and it takes one of the year's two purchases. The money pays off the borrower's loan first.
  Lending again adds to the same IOU, and a company can't lend to one that it owes.
- **What it's worth.** In a share's price it counts in full for the lender and against the borrower,
  with the same floor. It's no part of a loan or a limit. It has no votes, makes no circle and is
  never sold, and a lender that's short of cash can't call it in.
- **Repaying.** A borrower that you control can repay any part at any time, if it has the money or
  can borrow it within its limit. That takes no purchase.
- **The year's end.** After the bids, trade and the bank's interest, and before any company settles
  up, each IOU pays its lender 5%, rounded down, however new it is. That counts in both companies'
  profits. Then, if its lender or its borrower is a company that you don't control, it's called, and
  the borrower pays all of it. The Gazette reports each call.
- **A call can force a sale,** since the borrower's loan covers what it lacks, even beyond its limit.
  Control that's lost in a forced sale brings the call at the next year's end, unless you've won it
  back. IOUs that stand after 1929 stay on the cards.
- **A company that still owes an IOU when it settles up pays no dividend.** Its setting is kept.

These always hold:

- Lending or repaying moves just that amount between the two, and changes no share price, loan limit
  or vote.
- No IOU shrinks or vanishes unless its lender is paid every dollar of the difference.
- A game with no IOUs plays out exactly as it did before there were any.

## A damaged save

- **The page says so,** above the picture: that it couldn't restore all of your game, and in which
  year it stopped, or that it couldn't read the save at all. Text with no list of moves counts as
  unreadable. A save that's whole, or none, brings no notice and no question.
- **It shows what it has.** That's the game up to the first move that isn't allowed. If the save
  can't be read, it's a new game in the first town, or the game that this tab already had open.
- **Nothing writes over that save until you agree** to give up the rest, so a reload shows the notice
  again. You can look at cards and rehearse. "Play on from here" asks for your yes, and so does any
  move or Undo, which isn't made. Going back or leaving town asks as usual, and says what else will go.
- **A yes saves the game that's shown,** and you play on from there.
- **A tab that has missed another's save,** as a frozen one can, catches up when you make a move or
  say yes, and leaves that move or answer undone.

This always holds:

- No saved move is lost unless you undo it or agree to lose it. Browsers have no lock on storage, so
  that can't cover two tabs that save within a few milliseconds of each other.

## The rules, and what's proved

The rules are in site/src/rules/, which has no vars or views. Most are written twice: as code, and
as a `spec fn` that the code is proved to match. Only `Game.play` changes a game, and its claims
carry these rules to every move, whether it comes from the page or from a saved game.

| Proved | Where |
|-|-|
| Each company has exactly a hundred shares, and nobody holds fewer than none. | register.stet |
| No company ever owns a piece of itself, through a chain of any length. | register.stet |
| A tycoon controls a company just when they and the companies that they control hold at least fifty-one of its shares. Two tycoons never both do. | control.stet |
| A share costs a hundredth of the company's works, holdings, cash and what it's owed, less its loan and what it owes. It never costs less than a fifth of its part of the works in a fair year. A company's loan limit is half of its works and holdings, with no IOUs counted. | town.stet |
| A purchase is accepted just when the buyer is the tycoon or a company that they control, it makes no circle, the shares can be had, and the buyer has or can borrow the price. It moves just those shares, and pays each seller for theirs. | deals.stet |
| In a raid, every share costs half as much again. Once the townsfolk's are gone, it takes at most ten more, from one holder who isn't on the raider's side. A tycoon who has two companies loses none in their own name, though their companies can. | deals.stet |
| A sale to the townsfolk is accepted just when the seller is the tycoon or a company that they control, and has the shares. It moves just those, at the usual price. | deals.stet |
| A sale to your own side is accepted just when the seller and the buyer are two of you and the companies that you control, the seller has the shares, it makes no circle, and the buyer has or can borrow the usual price. It moves just those shares and that price between the two. | inside.stet |
| A sale to your own side changes no share price, and leaves your votes in every company as they were. The buyer ends within its loan limit, and no other company has less room under its own. | inside.stet |
| Lending is accepted just when the lender is you or a company that you control, the borrower is another that you control and that the lender doesn't owe, and the lender has the cash. Repaying is accepted just when you control the borrower, it owes that much, and it has or can borrow the money. | lending.stet |
| Lending or repaying moves just that amount between the two, and changes their one IOU by as much. It changes no share price, loan limit or vote. No purchase, sale or dividend setting touches an IOU. | lending.stet, ious.stet, deals.stet, game.stet |
| Each IOU pays its lender 5%, rounded down, which counts in both companies' profits. It's then called just when its lender or its borrower is a company that you don't control, and every dollar of it goes from the borrower to the lender. | lending.stet |
| You can set a company's dividend just when you control it, and that changes nothing else. You get two purchases a year, for eight years. Lending takes one, and so does a sale to your own side. Repaying and selling to the townsfolk don't. A refused move changes nothing. | game.stet |
| A purchase that would make a circle is refused. The circle is given as the reason, unless the buyer isn't yours, you have no purchases left, or the game is over. | game.stet |
| A year's end is the rivals' bids, and then the closing of the books. A bid does nothing, or is a lawful purchase by the announced buyer in the announced company, at the cost that the news gives. The other boards don't touch the dividend of a company that you still control. | report.stet |
| Closing the books has three steps. Each company trades and pays 7% on its loan. Then IOUs pay interest, and those that are due are called. Then each company settles up once, after all the companies that it holds shares in. | year.stet |
| A company that's short of cash when it settles up makes a forced sale, and pays no dividend. Any other sells nothing, and its dividend pays every share alike and doesn't leave it short. One that still owes an IOU pays no dividend. | year.stet |
| A forced sale sells all of the least profitable holding before any of the next. Of two that tie, the smaller company goes first. The sale fetches four fifths of the price, and stops just when the shortfall is raised or nothing is left. | distress.stet |
| Closing the books takes no money or shares from a tycoon's own name. A company may end the year over its limit, but only if it has sold something or has nothing to sell. | harm.stet |
| Closing the books makes no IOU, and never pays off just part of one. It leaves an IOU alone if both sides are still yours after the bids. Your cash and what you're owed never add up to less than before. | harm.stet |
| Ending a year never leaves you fewer of the companies that you had than the worst forecast said. Each forecast counts those that you'd keep in its weather. Before 1929, a fair year or a boom has one just when its count is below that of every bad year with one. That the page draws them all is only tested. | outlook.stet |
| In every game, each dollar that someone gains comes from someone else, and no tycoon is in debt. The townsfolk are also the bank and the customers, and their money never runs out. | game.stet |
| No move hangs or panics (stops with an error), apart from the cases under "Where the proofs stop". | game.stet |
| The page goes back a year, starts a town again, leaves one or gives up a damaged save only after you've said yes. Only those, a move and Undo write the saved game, and a move or Undo does so only after a check of the save has passed. That this check finds every damaged save is only tested. Undo doesn't ask, and it's only tested that it can't reach into an earlier year. | ../app.stet |
| Selecting a company doesn't write the saved game, and nor does anything on a finished game's card. | ../session.stet, ../panels/desk.stet |
| A loan counts as over its limit just when it's more than the limit, and by the difference. That the card shows this is only tested. | ../panels/company.stet |

Where the proofs stop:

- **Overflow is checked at run time.** The claim about panics leaves out the functions that add up
  dollars or heights, which `Game.play` lists, so it wouldn't notice a new panic in one of those. It
  also leaves out the depth of the stack. The other claims are about calls that return.
- **Only a move is proved not to panic.** Founding a town, going back a year and the page aren't.
- **The claims read the same tables as the code,** for each company's works and each weather's prices
  and margins, and the same getters, such as `Town.held`, `Town.cash` and `Iou.is_between`.

These are only tested:

- How much each dividend policy pays, which policy the other boards choose, and the weather's numbers.
- The rest of the Gazette's news: who was raided, which IOUs were called, who sold what, who lost
  control, and your dividends.
- That a game with no IOUs and no sales to your own side plays as it did before there were any.
- The reasons and amounts that a refusal gives, apart from the circle in a purchase.
- How much of a company you own, which holder a raid picks, and that a stake of 61 survives a raid.
- Which bids the rivals choose, that they go through unless they're foiled, and the warnings of them
  and of calls.
- How a town is founded, and which years are bad, apart from the crash of 1929.
- Which bad years have a forecast, that the forecasts give no hint of the weather, and which sales a
  card warns of. No game is known in which a boom has a forecast, so no test has seen one on the page.
- That a move keeps the earlier ones in the saved game, and that undo, going back a year and loading
  give the game as it was.
- The notice about a damaged save, and that such a save stays as it is until you agree, which is tried
  with generated flaws and presses.
- That a tab follows another's moves, and that a yes counts only for the game that it was asked about.
- That the reckoning shows first, and that the first town's buttons lead to no. 12.
- That signs are whole and readable, and that signs, warning triangles and IOUs' notes keep clear of
  one another, which is measured in Chromium with the fonts that it has.
- That no building hides a share count.
- That the keyboard's focus stays in view, which is measured in Chromium, in windows from 320 px wide.
- All that the page shows, and that its controls make the moves that they name. Page tests read the
  figures and the drawing back against answers that were worked out separately, and one plays a whole
  winning game.

Control, ownership, circles, sales to your own side and the closing of the books are also compared
with slow models, on generated holdings, and the last two with generated IOUs too. Two tests pin 42
whole games with no IOUs or such sales, to show up a change that would alter saved ones.

## What was decided where the brief is silent

- A holding's profit is its shares' part of what that company made in the year that's ending. Of two
  that tie, the smaller company is sold first. Only as many shares are sold as are needed.
- A company is short of cash when its loan is over the bank's limit at the end of a year. The
  shortfall is worked out once a year, and any that's left when all its holdings are gone stays on
  the loan. Selling lowers the limit too, and if the loan is still over it, the bank waits until the
  next year's end. Nobody goes bankrupt, and a share is never worth less than a fifth of its part of
  the works in a fair year.
- Even one share makes a circle, whether or not it would give control.
- "Sell shares" lists every buyer on your side, even one that would make a circle, and then says why
  that's refused. If you make the chosen buyer the seller, the buyer goes back to the townsfolk.
- Only a direct debt stops a company from lending, so three companies may owe one another in a ring.
  A lender that you've lost can still be repaid, until the IOU is called.
- The other boards choose their dividends straight after the bids, so they go by the loan as it was
  before any call. The Gazette's figure for your dividends leaves out what IOUs pay you.
- The town is measured by its companies' works, so that cash and holdings aren't counted twice.
- A player who loses every company may play on with the money in their pocket.
- Every sign in the street is whole. On a phone, the picture grows taller for a tall ladder, so that
  at 390 px the signs' lettering is at least 8 px, and at rest no sign covers another or a share
  count. A town that's more than five buildings wide shrinks to fit.
- At rest, no sign covers a red warning triangle, which sits on its building's left edge.
- At rest, no building hides any of a ladder's share count. It's written above the chimneys that its
  ladder stands among, and in front of a rival's pennant.
- An IOU is drawn as a blue note on a cord, whose arrows run from the lender to the borrower. The
  note hangs in the nearest clear place. Both cards warn of a call that's coming this year.

## The code

In site/src/, session.stet holds the state, focus.stet keeps the focus in view, picture/ draws the
diagram, and panels/ has the rest of the page. The code calls a sale to your own side an "inside sale".

A saved game is a town's number and a list of moves, which are played again on loading.
So a change to the rules or their numbers changes saved games too. If one of a game's moves is no
longer allowed, the game stops there, and counts as a damaged save.

The page uses Stet's look, data table, dialogs, tabs, tooltips and icons. It leaves these:

- extra/zoomable, since the picture rescales itself to show every rung, and on a phone it fills the
  screen, where a drag has to scroll the page. The browser's own pinch still zooms.
- extra/tree_view, since a company can have several holders, and the diagram is the point.
- extra/undo, since dropping moves from the saved list does the job, and outlasts a reload.
- toasts and shortcuts, since the Gazette carries the news, the notice about a damaged save has to stay
  until it's answered, and there are few commands.
