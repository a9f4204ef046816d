# Reviews

## 2027-01-09, at ec90527

### What was tried

The released page was played in Chromium, by mouse and by emulated touch, against a model written apart from it.

- The ledger's lines for 1,600 random trials on all five maps, with any tolls named, sorted and paged. Forecasts, best totals, rankings and rosettes for twelve years of each map. All agreed with the model.
- Blank, fractional, signed and huge numbers in the loads and the toll book, reloads, two windows, full storage, a save cut short, double presses, and a ledger of 2,000 trials.
- The ledger at widths from 300 to 1,100 pixels.

No wrong figure, panic or leak of an unnamed toll was found.

### Bugs

1. **The ledger scrolls sideways on a small phone that's turned on its side.** This is minor, as no figure was hidden.
   - Input: a touch screen of 568 × 320. In a new game of Shallot Vale, send 60 by Bramley → Clove. Or in Chive Downs, send 120 by Amble → Dewpond.
   - Right answer: nothing scrolls sideways. The ticket says "On a phone, the ledger still fits without scrolling sideways", and 568 is one of the phones' widths in ledger.tests.
   - What it did: the table is 10 pixels wider than its box in the vale, and 16 in the downs, where a swipe slides it that far. The downs' trial overflows at each width from 561 to 583. With a mouse in place of touch, the vale's fits at 568.

### For the owner to decide

- **Should the ledger fit a narrow desktop window too?** It overflows from 981 to 1,037 pixels. At 1,000, the ticket's case 3 reads "✗ would lose", and the 17 is out of sight until the table is scrolled.
- **Should "Suggest a route" know that limits are multiples of five?** The Rules tell the player so, and say to ask again if a route leaves them in doubt. In year 10 of Chive Downs, with Barrow and Ewell named, it suggests Barrow → Chalk → Ewell. Send 117, 106, 120, 61, 101, 109, 102 and 116. Chalk may now take all above 75, 80 or 85, and no load on that route can tell apart any of the tolls that the Rules still allow. Asking again gives the same route. In five other such dead ends, it moved on.
- **Should "Send the harvest" be able to move under the finger?** At 390 × 844, lay Bramley → Clove in the vale, add a second cart, and scroll to the foot of the page. Pressing "Put that plan back" leaves "Send the harvest" in its place. A quick double tap is ignored, but a second tap 0.8 seconds later sends the harvest for good.
- **Does it matter that two windows can lose a trial?** When a script made two windows send at the same instant, 21 of 24 trials were kept, with no warning. A person is unlikely to manage that.

## 2027-01-09, at 6f569bf

### What was tried

This review looked where the one above didn't. The code hasn't changed since then, so that one's bug and questions still stand.

- About 10,800 random presses, entries and reloads in Chromium, in two windows that shared a save. After each, both windows' ledger, chart, toll book and deductions were checked against the save and a separate model. All agreed.
- Drawing every year from 2 to 1,000 on each map, in a test. A good year was always found.
- Games played on the pages of before the last two tickets (faf4690 and e3dc7db) and then opened in today's, with the old window left open. Nothing was lost.
- The Back button during a trial, storage that's refused outright, and a cut-short save of the pencilled tolls.
- Changing maps with the ledger on a later page or a field half typed, and naming the last toll while a trial is out.
- The keyboard, a held Enter, double taps on the inn's dialog, dark mode and high contrast.
- Each village's button at seven screen sizes, and a sorted ledger of 300 trials at nine phones' widths.

### Bugs

No new bug was found.

### For the owner to decide

- **Should Enter in a pencilled number name the toll?** In a new game of the vale, send 60 by Ashby, pick "A flat fee" and type 7. The ledger already says "✗ would lose 7". Enter then makes it a wrong guess, with no question asked, and that costs the year's Sharp eye. The inn asks before it costs the same rosette, and Enter in a cart's load doesn't send the harvest.
- **Should the second cart's stop numbers show on a phone after the harvest?** At 390 × 844, sell the vale's harvest as 50 by Bramley → Clove and 22 by Ashby → Clove. On the map, "−7" and "−1" hide the second cart's "1" and "2", and the first cart's numbers stay in view. It's the same at widths of 320 and 430, but not at 600. The verdict still lists the stops in order.
- **Should a new map or year open at the top of the page?** At 390 × 844, "On to Leek Fen" and "Play again with new tolls" leave the page scrolled to just below the map. So the new map and its year are out of sight until the player scrolls up.
- **Does high contrast matter?** With forced dark colors, the chart's numbers and the player's line are dim brown on black, and fainter than the grid. The open village's name is hard to read on its tab.
