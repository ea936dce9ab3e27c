# Reviews

## 2027-01-09, at c096cb1

**No bug was found.** All of this was tried on the built page, in Chromium.

- **The rules, proved or not.** 132 random games were played through the forms, with 173 sales to
  your own side, and with loans, repayments, undos, reloads and refused moves. A separate model in
  JavaScript agreed on every refusal, every "you'd keep", the saved moves and the ledger. The
  ticket's seven cases and the winning game come out as written.
- **The picture at rest,** in 4,784 positions from 299 more games, at 390, 1280 and 1366 px. No sign,
  share count, triangle or IOU's note was covered or cut off. Twelve IOUs at once were clear too, and
  so was the winning game from 320 to 2560 px.
- **Doing it twice:** double clicks on Buy, Sell and the year's end, and Enter pressed twice or held.
- **Odd input:** counts and amounts such as 0, -1, 1.5, 1e3 and 2^63, and a game of 3,000 moves.
- **Saved work:** a second tab that sells the buyer you've chosen, a frozen tab, the Back button and
  full storage. A tab that's still on the last build says that it can't save, and loses nothing.

### For the owner to decide

1. **Should the page say when it can't restore a saved game?** Neither case came of ordinary play.
   It would take a change to the rules, a return to an older build, or damaged storage.
   - A move that's no longer allowed, which README.md names. Save a game in town 12 where the Ladder
     Factory buys 61 of the Dairy, 1922 ends, it buys 100 of the Power Station, and three more years
     end. The page opens in 1923 without a word, and the next move erases the rest for good.
   - A save that can't be read, such as `{"number":12,"moves":["end_year",{"future":1}]}`, or one
     that's cut short. The page opens a new game without a word. The next move sets the old text
     aside under `game.unread`, but nothing on the page brings it back.
2. **Are wide towns readable enough on a phone?** README.md lets a town that's more than five
   buildings wide shrink, but that was a third of the positions at 390 px, where the signs' lettering
   fell to 6.8 or 5.9 px. It takes only four purchases in town 12: the Ladder Factory buys 61 of the
   Grand Hotel, which buys 61 of the Brewery, and in 1923 61 each of the Dairy and the Laundry.
