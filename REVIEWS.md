# Reviews

## 8 January 2027, at 509e3dd

I found one small bug, and nothing wrong in the cards, forecasts, gardens or scores.

### The bug

**A friend's name can make the page show the wrong score.** It takes a name with Unicode's invisible direction marks, which the name field accepts and the link carries.

- **Input:** finish deal 326 and 10113 with UAAUAUUAUUUAUUAAAUAUAAAUAUUA, for 31 hearts. In "Challenge a friend", paste U+202E (right-to-left override) and then `Ann`. The link ends in `#5800a74ef59c43ebd738df862dd47b0548769d890cee33f440c621459eb610`. Open it in a fresh browser, take it on, accept all 28 cards for 30 hearts, and open the record book.
- **Right answer:** "Against" shows 31, however the name is drawn. README.md says that it has the rival's hearts, and that a name is shown as plain text.
- **What it did:** it shows `13 ,nnA`, so a loss by 31 to 30 looks like a win by 30 to 13. The ending's result is right for this name.
- **With U+2069 in front of that name,** the ending is wrong too. It shows `03 ot 13 ,uoy taeb nnA` for "Ann beat you, 31 to 30". That link ends in `#5800a74ef59c43ebd738df862dd47b0548769d890cee32f3e328e1b7f32a1558948f`.

The saved text is right in both cases, so look at a picture. Ordinary Hebrew and Arabic names keep their scores' digits in order.

### For the owner to decide

- **The count of cards left is often a range, where the ticket asked for a number.** On deal 326 and 10113, refusing the first card gives "26 to 28 cards left". It was a range for 35% of the cards that I turned, and never a wider one than it had to be. This is README.md's open question.
- **A crash can undo taking on a challenge.** I took one on, played five days and crashed Chromium. The game was gone, and the link offered the same deal again. Clearing the storage also turns a link to a finished deal back into an offer. README.md accepts both.
- **A damaged record book is replaced without a word.** With its stored text cut short, the page gave no warning, and the next summer became number 1. The old text stays under `records.unread`, which the page never shows. I only got there by editing the storage.

### What I tried

All of it was on the built page, in Chromium. I used no other browser, and no screen reader.

- **105 whole summers,** from never refusing to always refusing, against a separate model with exact fractions. Every forecast, count of cards left, ledger's count of the deck, garden and score agreed. So did the Verger's choices and the comparison's hearts and losses. In a third of them I also made his choices as a player, and tied with him.
- **Links:** one opened over another, over a question and over a comparison; bad escapes, a query and a stray full stop; Back and Forward; and odd names, of up to 200,000 characters.
- **Tabs and storage:** two first visits, two tabs facing the last night at once, a frozen tab, one brought back by Back, storage that was really full or blocked, and a record book of 10,000 summers.
- **Keys and layout:** keys behind dialogs and with Caps Lock, dark mode, and widths from 320 to 1920.
