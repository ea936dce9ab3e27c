# Reviews

## 2027-01-09, at c096cb1

**No bug was found.** All of this was tried on the built page, in Chromium.

- **The rules, proved or not.** 132 random games were played through the forms, with 173 sales to
  your own side, and with loans, repayments, undos, reloads and refused moves. A separate model in
  JavaScript agreed on every refusal, every "you'd keep", the saved moves and the ledger. The
  ticket's seven cases and the winning game come out as written.
- **The picture at rest,** in 4,784 positions from 299 more games, at 390, 1280 and 1366 px. No sign,
  share count, triangle or IOU's note was covered or cut off. Twelve IOUs at once were clear too, and
  so was the winning game from 320 to 2560 px.
- **Doing it twice:** double clicks on Buy, Sell and the year's end, and Enter pressed twice or held.
- **Odd input:** counts and amounts such as 0, -1, 1.5, 1e3 and 2^63, and a game of 3,000 moves.
- **Saved work:** a second tab that sells the buyer you've chosen, a frozen tab, the Back button and
  full storage. A tab that's still on the last build says that it can't save, and loses nothing.

### For the owner to decide

1. **Should the page say when it can't restore a saved game?** Neither case came of ordinary play.
   It would take a change to the rules, a return to an older build, or damaged storage.
   - A move that's no longer allowed, which README.md names. Save a game in town 12 where the Ladder
     Factory buys 61 of the Dairy, 1922 ends, it buys 100 of the Power Station, and three more years
     end. The page opens in 1923 without a word, and the next move erases the rest for good.
   - A save that can't be read, such as `{"number":12,"moves":["end_year",{"future":1}]}`, or one
     that's cut short. The page opens a new game without a word. The next move sets the old text
     aside under `game.unread`, but nothing on the page brings it back.
2. **Are wide towns readable enough on a phone?** README.md lets a town that's more than five
   buildings wide shrink, but that was a third of the positions at 390 px, where the signs' lettering
   fell to 6.8 or 5.9 px. It takes only four purchases in town 12: the Ladder Factory buys 61 of the
   Grand Hotel, which buys 61 of the Brewery, and in 1923 61 each of the Dairy and the Laundry.

## 2027-01-09, at 20ef1a6

**One small bug was found, in the layout. No figure was wrong, and nothing was lost.** This review
looked where the last one didn't. Apart from the two runs of the rules alone that are marked, it was
all on the built page, in Chromium.

- **The news and the warnings.** In 960 years of 120 random games, the Gazette's 857 purchases and
  273 forced sales accounted for every share on the cards, and it named just those who lost control.
  Each bid and each of 88 calls came as the page had warned.
- **Older saved games** (rules alone). 1,000 random games with no IOUs or sales to your own side
  gave the same shares and money, year by year, as at 971056d, 91db059 and 86ac20f.
- **Interrupting the Gazette or a rehearsal,** with a reload, going back, a new town, "How to play"
  or a resize. Also going back from the reckoning, and a browser that blocks storage.
- **Other screens and hands:** 19 window sizes, phones on their side, touch, the keyboard, dark mode
  and forced colors. In 180 positions at four sizes, with "You own" pressed, every sign's words fit,
  and the middle of each building and sign belonged to its own company.
- **The rest:** every column of the ledger sorted both ways, amounts such as "$5000" and "5,000",
  and 30 games with heavily crossed holdings, in which ending 1929 took at most 30 ms.

### Bugs

1. **In a window up to 1040 px wide, Tab can put the focus on a button that's wholly hidden.**
   - **Input:** open a new game at 1024 by 768, and press Tab 27 times, to "Buy for $21,420".
   - **Right answer:** the button comes into view. Someone who plays by keyboard has to see what
     Enter will do, and the ticket asks that selling work by keyboard.
   - **What it did:** the button stays behind the bar that has "Undo" and "End 1922". It's at 736 to
     768 px, and the bar begins at 715. No focus shows anywhere, and Enter makes the purchase.
   - After the ticket's opening, the same happens to the "Sell shares" tab and to "Sell for $429".
     That button is also hidden at 768 by 1024, 390 by 664, and 640 by 400, which is 1280 by 800 at
     200% zoom. Scrolling by hand shows it, and Undo takes the move back.

### For the owner to decide

The last review's two questions are still open.

1. **Should the page warn when a fair year would cost you a company that a bad year wouldn't?** It
   rehearses only bad years, and the weather changes which holding is the least profitable.
   - In town 12, the Ladder Factory buys 51 of the Laundry, which buys 51 of the Grand Hotel. The
     Ladder Factory buys 51 of the Brewery in 1923, and 61 of the Bakery in 1924. End 1924.
   - The only forecast is a green "Crash: 2 of 2". The Ladder Factory has a red triangle, and its
     card says that it's over its limit, and that the crash would sell 28 of the Brewery.
   - End 1925, which is fair. It sells 21 of the Bakery instead, and you lose the Bakery.

   That keeps every rule, and each thing that the page said was true, but the green reads as safe. A
   fair year left you fewer companies than every forecast in 21 of 8,000 random games (rules alone).
