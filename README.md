# Salmon in the Air

A one-button juggling game, in HTML and SVG. A fishmonger tosses salmon to a wrapper who can catch
one on each beat. The fish come off the ice in one order and the customers want them in another, so
the early ones have to go high while the later ones slip underneath.

It's written in Stet, whose pages are experimental. It has been tried only in Chromium.

    stet run --watch    # serves it at http://127.0.0.1:8080, with Node 22.15 or later
    stet test           # runs the tests, some of them in Chromium
    stet prove          # proves the claims
    stet release        # writes the site to site/dist

## How to play

Hold the big button or Space. The light moves along the tickets as you hold, and you let go when it's
on one that matches the fish in your hand. If you go too far, press Escape or slide off the button.
With a switch or voice control, one click starts the hold and another ends it.

- **Take your time** has the beat wait for each throw. In **Rush hour** it waits only for the first,
  or after a pause.
- There are seven markets, and a new one each day. Some have heights missing, so the nearest ticket
  can be a trap. **Show me** has the fishmonger play a solution.
- The chart under the stall draws each throw as an arc. The one below it keeps your best streak, for
  each market and pace, in this browser.

## The rules

From the brief:

1. Every throw lands a whole number of beats later.
2. Two fish on one beat always cause a drop.
3. A sale counts only when the fish matches the next ticket.
4. Each order list can be met with the available heights.

Where the brief was silent:

- The next ticket is that of the customer whose beat it is. A customer who's missed leaves, so one
  mistake ends a streak but doesn't spoil the rest of the market.
- A drop loses every fish on that beat, even one that was right. A fish that isn't sold is gone.
- A fish leaves only on a beat. Pressing again before then starts its aim over. In a rush, a fish
  that hasn't been aimed goes at the lowest height, and one that's still held goes as it is.
- A streak is saved as soon as it beats the record, even if the round is never finished. The
  fishmonger's own rounds don't count.
- The day's market goes by the device's date when the page was opened.

## What's proved

These hold for every market and every series of throws.

- Each throw uses one of the market's heights, and a fish that's thrown to height *h* comes down
  exactly *h* beats later. (round.stet)
- A beat is a drop exactly when two or more fish come down on it. It's a sale exactly when one does,
  and that fish is the kind on the beat's ticket. A later throw can't change whether it was a sale,
  and a ticket isn't counted before its beat. (round.stet)
- A round is over exactly when every fish has been thrown and has come down, and every ticket has
  been called. (round.stet)
- Every market that can be made, including each day's, has a solution that uses only its own heights,
  and those throws sell every ticket. (market.stet, round.stet)
- Given which tickets were sales, the longest streak is unbroken and there's none longer, and the
  current streak goes back just to the last miss. (streak.stet)
- Offering a round to the records leaves that record at the longer of the two streaks, and changes no
  other record. (records.stet)
- A longer hold never gives a lower throw, and each height has a window of at least a quarter of a
  second. A rush's beat is at least a second longer than the hold for the top height. (pace.stet)
- While the beat is waiting, letting go throws the height that was aimed at. Outside a rush, time
  alone never throws a fish that hasn't been let go. (play.stet)

## What's only tested

- The passing of time: that beats come evenly, that a throw which is let go early leaves on the beat,
  and that a round can always be finished.
- That the ice really is out of order, for the seven markets and three years of daily ones.
- Everything that's shown or heard. Page tests read back the rail, the scores, the fish in flight, the
  charts and the receipt, and check the layout at five sizes. The notes are checked through a fake
  speaker, and nobody has listened to the real ones.
- The keys, the pointer and touch, and holds that are interrupted.
- Saving, including reloads, two tabs, and storage that's damaged or full.

## The code

Everything is in site/src, and a view's styles are in the .css file beside it.

| | Files |
|-|-|
| The rules, with no vars or views | salmon, market, round, streak, pace, play, records |
| Other plain code | stalls, demo, flight, words |
| The state and the clock | game |
| The scene | scene, backdrop, people, floor, fish |
| The rest of the page | app, toolbar, scoreboard, controls, rail, receipt, chart, best, picker, help |
| Sound | sound, speaker |

Jugglers know these patterns as siteswaps. A market starts with its ice in order, and is shuffled only
by swaps that keep its solution good, which is why it can always be won.

The page uses Stet's look, icons, dialog and tooltips. It leaves out widgets/shortcuts, which runs a
command when a key goes down and so can't time a hold, and widgets/toasts, since news of each beat
belongs in the scene and is stale by the next.
