# Nothing to Lean On

A game about companies that own companies. You hold 51 of the Ladder Factory's 100 shares, so all
of its cash is yours to spend on 51 shares of something else, whose cash buys the next. Command as
much of the town of Little Teetering as you can between 1922 and 1929, fend off two rival tycoons,
and see whether the ladder stands through the crash.

It's a web page of HTML and SVG, written in Stet. Stet's pages are experimental, and this one has
been tried only in Chromium.

    stet run --watch    # serves it at http://127.0.0.1:8080, and needs Node 22.15 or later
    stet prove          # proves the claims
    stet test           # runs the tests, some of them in Chromium
    stet release        # writes the site to site/dist

## How to play

- **Press a building** to see its books, buy or sell its shares, or set its dividend if it's yours.
  You get two purchases a year, and the form says what each would do before you make it.
- **Red is what you command, and gold is what you own.** Press "You own" to shrink every building to
  your part of it. A ladder sways more as its loans near their limit.
- **Watch the rivals.** Each announces a bid under the picture, and makes it when you end the year.
- **Shake the ladder** to rehearse a slump or the crash. It changes nothing.
- **Undo** takes back this year's moves, and a past year at the top of the page takes you back to
  it. The game is saved in the browser. The first town can be won outright, and others may not be.

"How to play", on the page, has the rules for prices, loans, dividends and raids.

## The rules, and what's proved

The rules are in site/src/rules/, which has no vars or views. The proofs are about calls that
return, and don't rule out a panic.

| Proved | Where |
|-|-|
| Each company has exactly a hundred shares, and nobody holds fewer than none. | register.stet |
| No company ever owns a piece of itself, through a chain of any length. The register refuses a transfer only if it would make such a circle, or the seller lacks the shares. | register.stet |
| A tycoon controls a company just when they and the companies that they control hold at least fifty-one of its shares. Two tycoons never both do. | control.stet |
| A company that's raising cash sells no share of a holding while any is left of a less profitable one. It goes on until it has the cash or has nothing left, and if it needs nothing it sells nothing. | distress.stet |
| A refused purchase changes nothing. One that's made gives the buyer just the shares that were asked for, leaves the town's total of money as it was, and takes no more than ten shares from anyone but the townsfolk. | deals.stet |
| The dividend that's chosen is never more than the company has or can borrow. | year.stet |

These are only tested:

- Prices, profits, interest, loan limits and the paying of dividends. So whether a company is short
  of cash, by how much, and what each holding earned are tested, and the order of sale is proved.
- That a fair purchase is accepted, what it costs, and the limit of two a year.
- Which tycoons are open to a raid, how much of a company you own, and how the rivals play.
- All that the page shows, and saving. Page tests read the figures and the drawing back against
  answers that were worked out separately, and one plays a whole winning game.

Control and circles are also compared with slow models, and generated games check that no money or
shares go missing.

## What was decided where the brief is silent

- A holding's profit is its shares' part of what that company made in the year that's ending. Of two
  that tie, the smaller company is sold first. Only as many shares are sold as are needed.
- A company is short of cash when its loan is over the bank's limit at the end of a year. The
  shortfall is worked out once, and any that's left when all its holdings are gone stays on the
  loan. Nobody goes bankrupt, and a share is never worth less than a fifth of its part of the works
  in a fair year.
- Even one share makes a circle, whether or not it would give control.
- The town is measured by its companies' works, so that cash and holdings aren't counted twice.
- A player who loses every company may play on with the money in their pocket.

## The code

In site/src/, session.stet holds the state, picture/ draws the diagram, and panels/ has the rest of
the page. A saved game is a town's number and a list of moves, which are played again on loading.
So a change to the rules or their numbers changes saved games too.

The page uses Stet's look, data table, dialogs, tabs, tooltips and icons. It leaves these:

- extra/zoomable, since the picture rescales itself to show every rung, and on a phone it fills the
  screen, where a drag has to scroll the page. The browser's own pinch still zooms.
- extra/tree_view, since a company can have several holders, and the diagram is the point.
- extra/undo, since dropping moves from the saved list does the job, and outlasts a reload.
- toasts and shortcuts, since the Gazette carries the news and there are few commands.
