# Nothing to Lean On

This is a game about companies that own companies. You hold 51 of the Ladder Factory's 100 shares,
so all of its cash is yours to spend on 51 shares of something else, whose cash buys the next. Your
control passes whole along that ladder, while the part that you own thins at every rung.

The aim is to command as much of the town of Little Teetering as you can from 1922 on, to fend off
two rival tycoons, and to have the ladder still standing after the crash of 1929.

## Running it

It's a web page of HTML and SVG, written in Stet. Stet's pages are experimental, and this one has
been tried only in Chromium.

    stet run --watch    # serves it at http://127.0.0.1:8080, and needs Node 22.15 or later
    stet prove          # proves the claims
    stet test           # runs the tests, some of them in Chromium
    stet release        # writes the site to site/dist

## A first year

A new game opens in town no. 12, with the Dairy's card on the desk beside the picture.

1. Press "Raid-proof: 61". The form says that you'd command the Dairy and own 31% of it, and that
   the Ladder Factory would take a loan of $9,620. Press "Buy for $25,620". The Dairy rises onto your
   ladder, and its $22,000 is now yours to spend.
2. Press the Brewery in the street. The form suggests the Dairy as the buyer. Press "Raid-proof: 61"
   again, and then "Buy for $27,816". You now command 22% of the town, and own just 6.0% of it.
3. Read the strip under the picture. Mrs. Vane wants the Grand Hotel and Col. Grubb wants the Power
   Station, so neither is after you. "Slump: 3 of 3" and "Crash: 3 of 3" say that you'd keep all three
   companies if this year were a bad one.
4. Press "End 1922". The Gazette reports that both rivals got what they wanted, that it was a fair
   year, and that $102 of dividends reached your pocket. Press "On to 1923".

Seven more years go the same way, and then the reckoning says how you did. Town 12 can be won
outright, with all twelve companies, and other towns may not be.

## Using the page

- **Press a building,** or its name in the ledger, to see its card. There you can buy or sell its
  shares, and if you control it you can also set its dividend, borrow and repay. Each form says
  beforehand what would come of its deal, or why it would be refused.
- **Red is what you command, and gold is what you own.** Press "You own" to shrink every building to
  your part of it. A ladder sways more as its loans near their limit.
- **Shake the ladder** by pressing a forecast in the strip. That rehearses its year, and changes nothing.
- **Undo** takes back this year's moves, and a past year at the top of the page takes you back to
  it. The page asks before it goes back, starts a town again or leaves one. In any town but no. 12,
  the top of the page and the reckoning offer a way back to that one, which starts 1922 afresh.
- **When the game is over,** the reckoning always shows first. You can still open a card, as it
  stands on New Year's Day 1930, with no moves and no warnings. "Back to the reckoning" then has the
  focus, so one click or Enter brings the reckoning back.
- **By keyboard,** whatever Tab or Shift+Tab reaches comes into view, or as much of it as fits. The
  bar that has Undo then never hides it, unless you scroll it there by hand.

## The rules

"How to play", on the page, has a shorter version of these.

### What always holds

- Each company has exactly a hundred shares, and nobody holds fewer than none.
- No company owns a piece of itself, through a chain of any length. Even one share makes a circle.
- Two tycoons never control the same company.
- Each dollar that someone gains comes from someone else, and no tycoon is ever in debt. The
  townsfolk are also the bank and the customers, and their money never runs out.
- A refused move changes nothing.
- A purchase or a sale moves just those shares and their price. Nobody else's shares or money change,
  and nor does any IOU.
- A sale to your own side changes no share price, and none of your votes. The buyer ends within its
  loan limit, and no other company has less room under its own.
- Lending or repaying moves just that amount between the two, and changes their IOU by as much. It
  changes no share price, loan limit or vote.
- No IOU shrinks or vanishes unless its lender is paid every dollar of the difference.
- Closing the books takes no money or shares from a tycoon's own name, so your cash and what you're
  owed never add up to less than before. It makes no IOU, and never pays off just part of one.
- A company ends a year over its loan limit only if it has sold something, or has nothing to sell.
- Ending a year never leaves you fewer of the companies that you had than the worst forecast said.
- No saved move is lost unless you undo it or agree to lose it. Browsers have no lock on storage, so
  that can't cover two tabs that save within a few milliseconds of each other.

### Control and purchases

- A tycoon controls a company when they and the companies that they control hold at least 51 of its
  shares. Your side is you and the companies that you control, and you can deal or set dividends
  only for them.
- You get two purchases a year, for eight years. Buying shares, selling to your own side and lending
  each take one. Selling to the townsfolk, repaying and setting a dividend don't.
- If you lose every company, you may play on with the money in your pocket.
- The town is measured by its companies' works, so that cash and holdings aren't counted twice.

### Prices and loans

- A share's usual price is a hundredth of the company's works, holdings, cash and what it's owed,
  less its loan and what it owes. It's never less than a fifth of its part of the works in a fair year.
- A "loan" is always the bank's. A company borrows what it lacks, and money that comes in pays off
  its loan first. A tycoon can't borrow.
- A company's loan limit is half of its works and holdings, counting any shares that it's buying.
  IOUs are no part of a loan or a limit.
- If a loan is over its limit, the card says by how much, whoever controls the company. Until the game
  is over, it adds that the bank will look again at the year's end.

### Buying and selling

- A purchase is allowed when it makes no circle, the shares can be had, and the buyer has the price
  or can borrow it within its limit. A circle is given as the reason for a refusal, unless the buyer
  isn't yours, you have no purchases left, or the game is over.
- Shares come from the townsfolk. Once theirs are gone, a raid can take up to ten more, from one
  holder who isn't on the raider's side, and then every share costs half as much again. So a stake of
  61 survives a raid. A tycoon who has two companies loses no shares in their own name, though their
  companies can.
- A seller can sell from 1 share up to all that it holds, and the townsfolk always pay the usual price.

### Selling to your own side

- To move a stake to another rung, choose a buyer in "Sell shares". The buyer starts at the townsfolk,
  and goes back to them if you make the chosen buyer the seller.
- The other choices are everyone on your side but the seller. One that would make a circle is listed
  too, and the form says why it's refused.
- The buyer pays as in any purchase, at the usual price. It's never a raid, however few shares the
  townsfolk have. The form says what cash or loan each side would have.

### IOUs

- You, or a company that you control, can lend to another company that you control, anywhere on the
  ladder. The amount is whole dollars, from $1 up to the lender's cash. Lending again adds to the
  same IOU.
- A company can't lend to one that it owes. Only a direct debt counts, so three companies may owe one
  another in a ring.
- An IOU has no votes, makes no circle and is never sold. A lender that's short of cash can't call it in.
- A borrower that you control can repay any part at any time, if it has the money or can borrow it
  within its limit. It can repay even a lender that you've lost.
- IOUs that stand after 1929 stay on the cards.

### The year's end

First each rival makes the bid that they announced in the strip. It does nothing if it has been
foiled, and is otherwise a purchase under the same rules as yours. Rivals never lend, or sell to their
own side. The boards of the companies that you don't control then choose their dividends, going by
their loans as they are before any IOU is called. Then the books are closed, in three steps.

1. Each company trades, and pays 7% on its loan.
2. Each IOU pays its lender 5%, rounded down, however new it is, and that counts in both companies'
   profits. It's then called just if its lender or its borrower is a company that you don't control.
   The borrower pays all of it, even beyond its loan limit, so a call can force a sale. Both cards
   warn of a call that's coming this year, and the Gazette reports it.
3. Each company settles up once, after all the companies that it holds shares in. If its loan is over
   its limit, it's short of cash, so it makes a forced sale and pays no dividend. Any other company
   sells nothing, and pays a dividend that's the same on every share and doesn't leave it short. One
   that still owes an IOU pays none, though its setting is kept.

Control that's lost in a forced sale brings a call at the next year's end, unless you've won it back.
The Gazette's figure for your dividends leaves out what IOUs pay you.

### Forced sales

- A company sells all of its least profitable holding before any of the next. A holding's profit is
  its shares' part of what that company made in the year that's ending. Of two that tie, the smaller
  company goes first.
- The shares fetch four fifths of their price. The sale stops just when the shortfall is raised, or
  nothing is left.
- The shortfall is worked out once a year, and any that isn't raised stays on the loan. Selling lowers
  the limit too, and if the loan is still over it, the bank waits until the next year's end. Nobody
  goes bankrupt.

### Forecasts

A forecast says how many of your companies you'd keep if you ended the year now, in one kind of
weather. It's red if you'd lose any. The strip has them for the town as it stands, and each form has
them for the town as its deal would leave it.

- Each bad year that's still to come has one. Those are the slump, which comes between 1924 and 1926,
  and the crash.
- Before 1929, a fair year or a boom has one too, just when it would leave you fewer of your companies
  than every one of those bad years. That can happen because the weather decides which holding is the
  least profitable.
- They give no hint of the weather that's really coming. They're in a fixed order, from a boom to the
  crash, and a fair year or a boom is shown even in a year that can't be one.
- A company's card says what it would be forced to sell in a fair year or a boom that's shown, and in
  the first bad year that would force it to. Its building then has a red triangle on its left edge.

### The saved game

The game is saved in the browser, and every tab plays the same one. A move in another tab withdraws a
question that's open. A tab that has missed another's save, as a frozen one can, catches up when you
make a move or say yes, and leaves that move or answer undone.

A save is damaged if one of its moves isn't allowed, or if it can't be read, as text with no list of
moves can't. A save that's whole, or none, brings no notice and no question.

- A notice above the picture says in which year the game stopped, or that the save couldn't be read.
- The page shows the game up to the first move that isn't allowed. If the save can't be read, it shows
  a new game in town 12, or the game that this tab already had open.
- The save stays as it is until you agree to give up the rest, so a reload shows the notice again.
  Meanwhile you can look at cards and rehearse.
- "Play on from here" asks for your yes, and so does any move or Undo, which isn't made. A yes saves
  the game that's shown. Going back or leaving town asks as usual, and says what else will go.

### The picture

- Every sign in the street is whole. On a phone, the picture grows taller for a tall ladder, so that
  at 390 px the signs' lettering is at least 8 px, and at rest no sign covers another or a share
  count. A town that's more than five buildings wide shrinks to fit.
- At rest, no sign covers a red triangle, and no building hides any of a ladder's share count. The
  count is written above the chimneys that its ladder stands among, and in front of a rival's pennant.
- An IOU is a blue note on a cord, whose arrows run from the lender to the borrower. The note hangs in
  the nearest clear place.

## What's proved, and what's only tested

Most rules are written twice in site/src/rules/: as code, and as a `spec fn` that the code is proved
to match. Only `Game.play` changes a game, and its claims carry them to every move, whether it comes
from the page or from a save. Each row here is about the section of that name above.

| Rules | Proved | Only tested |
|-|-|-|
| What always holds | All but the last are proved (register.stet, harm.stet and the files below). | That no saved move is lost is proved only as far as the row on the saved game says. |
| Control and purchases | Who controls what, whom you can deal or set a dividend for, and the count of purchases and years are proved (control.stet, game.stet). So is that setting a dividend changes nothing else. | How much you own, the town's measure and playing on with no company are only tested. |
| Prices and loans | The price, the limit and how far a loan is over it are proved (town.stet, ../panels/company.stet). | What the card says is only tested. |
| Buying and selling | Just which deals are allowed, what they cost, the limits on a raid and the circle as a reason are proved (deals.stet, game.stet). | Which holder a raid picks, that a stake of 61 survives one, and the other reasons and amounts in a refusal are only tested. |
| Selling to your own side | Just which sales are allowed, and their price, are proved (inside.stet). | The form is only tested. |
| IOUs | Just when you can lend or repay is proved, and that lending again adds to one IOU (lending.stet, ious.stet). | What the cards show is only tested. |
| The year's end | The order and the three steps are proved. So is that a bid does nothing, or is a lawful purchase by the announced buyer in the announced company at the cost that the news gives, and that no other board touches your dividends (report.stet, year.stet, lending.stet). | Which bids the rivals choose, that they go through unless foiled, the warnings, which dividends the boards choose, how much each setting pays, and the rest of the Gazette's news are only tested. |
| Forced sales | The order, the price and where a sale stops are proved (distress.stet). | The Gazette's account of it is only tested. |
| Forecasts | Each one's count is proved, and so is just when a fair year or a boom has one (outlook.stet). | Which bad years have one, that they give no hint, and which sales a card warns of are only tested. |
| The saved game | Only a move, Undo, going back, starting or leaving a town and giving up a damaged save can write it. Every write follows a yes, or a check of the save that has passed, and only a move and Undo can do without the yes (../app.stet). | That the check finds every damaged save, that a yes counts only for the game that it was asked about, and that a tab follows another are only tested. So are that a move keeps the earlier ones, that Undo can't reach an earlier year, and that Undo, going back and loading give the game as it was. |
| The picture | None of it is proved. | All of it is only tested, and is measured in Chromium with the fonts that it has. |

It's also proved that no move hangs or panics (stops with an error), within the limits below, and
that neither selecting a company nor anything on a finished game's card writes the save.

How a town is founded, the weather's numbers and which years are bad, apart from 1929, are only
tested. So is all that the page shows, and that its controls make the moves that they name. Page tests
read the figures and the drawing back against answers that were worked out separately. One plays the
first year above, and another a whole winning game. The keyboard's focus is measured in windows from
320 px wide, and damaged saves are tried with generated flaws and presses.

Control, ownership, circles, sales to your own side and the closing of the books are also compared
with slow models, on generated holdings, and the last two with generated IOUs too. Two tests pin 42
whole games, to show up a change that would alter saved ones. Those have no IOUs or sales to your own
side.

The proofs stop at these limits:

- **Overflow is checked at run time.** The claim about panics leaves out the functions that add up
  dollars or heights, which `Game.play` lists, so it wouldn't notice a new panic in one of those. It
  also leaves out the depth of the stack. The other claims are about calls that return.
- **Only a move is proved not to panic.** Founding a town, going back a year and the page aren't.
- **The claims read the same tables as the code,** for each company's works and each weather's prices
  and margins, and the same getters, such as `Town.held`, `Town.cash` and `Iou.is_between`.

## The code

It's all in site/src/, and app.stet lays out the page.

- rules/ has the rules, with no vars or views. It calls a sale to your own side an "inside sale".
- save.stet keeps the saved game, and says when a write is safe. session.stet makes the player's
  moves, and questions.stet words what it asks first.
- selection.stet knows which card is open, narrator.stet tells a year, and focus.stet keeps the focus
  in view.
- picture/ draws the diagram, and panels/ has the rest of the page. The forms share panels/form.stet.
- steps.tests has the steps that page tests share, and rules/samples.tests has their games.

A saved game is a town's number and a list of moves, which are played again on loading. So a change
to the rules or their numbers changes saved games too, and can damage them.

The page uses Stet's look, data table, dialogs, tabs, tooltips and icons. It leaves these:

- extra/zoomable, since the picture rescales itself to show every rung, and on a phone it fills the
  screen, where a drag has to scroll the page. The browser's own pinch still zooms.
- extra/tree_view, since a company can have several holders, and the diagram is the point.
- extra/undo, since dropping moves from the saved list does the job, and outlasts a reload.
- toasts and shortcuts, since the Gazette carries the news, the notice about a damaged save has to stay
  until it's answered, and there are few commands.
