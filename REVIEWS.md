# Reviews

## 2027-01-09, at 9f5ecf7

I read the code and its claims, and tried the page in Chromium and the simulated browser: odd dates,
times and quotes, two reports in one paste, a report of 19,440 rows (about 4 s, from pasting to
saving), lopsided traffic, replacing a phrase twice, in odd text and on a phone, Ctrl+Z in a dialog,
another tab's change, full storage, and damaged backups. I also ran the page tests for verdicts, edits,
phrases, reports and places in Chromium. No proved rule failed. All four bugs are in reading a paste.

Each case starts on Mar 1, 2027, with A as the favorite, and B challenging it since Feb 20.

### Bugs

**1. A line break in a quoted cell can save counts from the wrong columns, and name a false winner.**
B's plan is 500 views and 1 day. Paste this valid CSV, whose header the board recognizes, and save.

    Day,Headline,Campaign,Reach,Impressions,Clicks (all),Link clicks,Body,Link
    2027-02-24,A,"Spring, UK",800,1000,90,40,Baked at six.,/a
    2027-02-24,B,"Spring, UK",800,1000,90,40,"Baked at six.
    Order now.",/b

- Right: B has 1,000 views and 40 clicks, just as A has, or else its row is skipped. With a space in
  place of the line break, the lift is 0% and the advice is Retire.
- Seen: B's row is "New", with 800 views and 90 clicks, which are its Reach and Clicks (all). Only the
  last line is skipped. B shows +181%, Keep, and "It beat A over its full sample."

**2. A day's plain row is added to its hourly rows, so the day counts twice.** B's plan is 2,000 views
and 1 day. Paste this, and save.

    2027-02-24,A,1000,40
    2027-02-24 09:00,A,600,24
    2027-02-24 15:00,A,400,16
    2027-02-24,B,1000,56
    2027-02-24 09:00,B,600,34
    2027-02-24 15:00,B,400,22

- Right: the day is skipped. README.md says so of a paste that "has a plain row for a split day", and
  it is skipped if the split is by device. With its true 1,000 views, B is told Continue.
- Seen: each card gets 2,000 views as a "total of 3 parts", nothing is skipped, and B is told Keep on
  half of its sample. A daily and an hourly report, each under its own header, are added up too.
  README.md's "A date alone is at midnight" is at odds with that rule, where a day is split by time.

**3. A stray separator leaves a day's total short, if the headline has a comma.** B reads "Warm bread,
at last", and has 1,700 views and 68 clicks for Feb 24. Paste this.

    2027-02-24 09:00,Warm bread, at last,1,400,56
    2027-02-24 15:00,Warm bread, at last,300,12

- Right: both rows are skipped, as they are for "Fresh bread". README.md says that a part with an
  unquoted 1,400 is known to be for its card and day, and so takes that day's other parts with it.
- Seen: only the first is skipped. The second "Replaces 1,700 views and 68 clicks" with 300 and 12. A
  day that's split by device comes out short in the same way.

**4. A week is saved as one day, in the year that its last day looks like.** Paste this, and save.

    Feb 14-20,A,7000,280
    Feb 21-27,A,7000,280
    Feb 21-27,B,7000,350

- Right: all three are skipped, since none is for one day.
- Seen: all are "New", for Feb 14, 2020 and Feb 21, 2027. B's whole week counts as one shared day.

### For the owner to decide

I saw each of these, and each looks deliberate. The preview shows what the first six will save.

1. **A subtotal doubles a day.** Mobile 600, Desktop 400 and "All devices" 1,000 are saved as 2,000.
   Pasting the Mobile row alone then replaces the day with 600. README.md warns of both.
2. **A skipped part that the board can't place leaves its day short.** If one hour's row has an empty
   date or headline, or the time "9 p.m.", the other hours are saved as the whole day.
3. **New words can inherit clicks through a name.** "Ad 1" meant A. Type a new draft, make it the
   favorite, paste a report that includes A's days, and say that "Ad 1" means the new card. The name
   starts from the earliest row, so the new card gets A's days too, as "New".
4. **Two ads that are named for one card aren't added up.** If each has 500 views and 20 clicks, the day
   gets 500, and the second row is "Already there".
5. **A date with slashes follows the browser's language, whatever the rest of the paste shows.** In a US
   browser, 28/02/2027 is skipped, and 01/03/2027 in the same paste is taken as Jan 3.
6. **A report under an unknown header is read by the header above it.** After a
   `Date,Headline,Views,Clicks` report, the rows under `Day,Ad,Clicks (all),Conversions` are taken as
   views and clicks. Only their header is skipped.
7. **With few clicks and lopsided traffic, the lift isn't the ratio that README.md names.** A has 30
   clicks in 100,000 views, and B has 3 in 1,000. That's +900%, but the card shows +335%, beside "0.30%
   clicked, against 0.03%". README.md doesn't say that such a lift is pulled toward zero.
8. **Replacing the same phrase twice makes a second, identical draft of the favorite's new words,** if
   the favorite has counts. It keeps its old words, so it's listed and checked again.
