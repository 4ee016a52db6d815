# Salmon in the Air

Salmon in the Air is a one-button juggling game for a web browser. A fishmonger tosses salmon to a
wrapper who can catch one on each beat. The fish come off the ice in one order and the customers want
them in another, so the early ones have to go high while the later ones slip underneath. You set each
throw's height by how long you hold the button, and try to serve every customer in a row.

## Running it

The page is HTML and SVG, written in Stet, and has no server. It needs Node 22.15 or later to run, and
its tests need Chromium.

    stet run --watch      # serves it at http://127.0.0.1:8080
    stet prove            # proves the claims
    stet test --scripts   # runs the tests, which takes about ten minutes
    stet release          # writes the site to site/dist

## Playing it

Hold the big button or Space. A light moves along the tickets as you hold, and you let go when it's on
one that matches the fish in your hand. If you go too far, press Escape or slide off the button. With
a switch or voice control, one click starts the hold and another ends it.

To sell out First Light, open the page for the first time, press **Your turn**, and make these six
throws. After each one, wait for the fish in the air to stop moving.

| Fish in hand | Let go when the button says | It goes to |
|-|-|-|
| Sockeye | 4 beats | No. 3 |
| King | 1 beat, which is a quick tap | No. 1 |
| Masu | 1 beat | No. 2 |
| King | 3 beats | No. 5 |
| Pink | 1 beat | No. 4 |
| Coho | 2 beats | No. 6 |

The receipt then says "Sold out!", and offers the next market.

- There are seven markets, and a new one each day. Some have heights missing, so the nearest ticket
  can be a trap. **Show me** has the fishmonger play a solution.
- At **Take your time**, the beat waits for each throw. In **Rush hour**, it waits only for the first,
  or after a pause.
- The chart under the stall draws each throw as an arc, and the one below it keeps your best streak.
- **Take back** (Z) undoes a throw, and **Hint** (H) says where to throw or what went wrong. Either
  makes the round practice, which sets no record.
- **Backwards** makes a second puzzle of a market, with its ice and its tickets in reverse order.

## What's proved and what's tested, in brief

The game's logic is proved, for every market and every series of throws, presses and frames. Fish land
when they should, drops, sales and streaks are counted rightly, every market can be sold out, hints are
right, and merging records never shortens a streak.

The page around that logic is only tested. That includes which rule a click or a key reaches, all that's
shown or heard, and whether a record gets into the browser's storage. [The details](#how-its-checked)
come after the rules.

## The rules

### These must always hold

1. Every throw lands a whole number of beats later.
2. Two fish on one beat always cause a drop.
3. A sale counts only when the fish matches the next ticket.
4. Each order list can be met with the available heights, so a market goes backwards only if it could
   then be sold out.
5. The fishmonger never sets a record, and nor does practice, even with a fish that was already in the
   air. A record that the round set before it became practice stays.
6. Each market has a record for each direction and pace, and only a longer streak replaces it. A tie
   keeps the chart that's stored.

### Sales and advice

- The next ticket is that of the customer whose beat it is. A customer who's missed leaves, so one
  mistake ends a streak but doesn't spoil the rest of the market.
- A drop loses every fish on that beat, even one that was right. A fish that isn't sold is gone.
- When just one free ticket of the right kind is in reach, and it takes more than a tap, the advice
  gives its number. It never says which of several is right.

### Throwing and pausing

- A fish leaves only on a beat, and pressing again before then starts its aim over. In a rush, a fish
  that hasn't been aimed goes at the lowest height, and one that's still held goes as it is.
- A hold goes on until the key, mouse or finger that's keeping it lets go. One that a click started
  can be ended with any of them.
- Escape, the help, Markets and leaving the tab all pause. Pausing gives up a hold, but a fish that
  has been let go still leaves on its beat. While a tooltip shows, Escape only closes that.
- A gap between frames counts as a tenth of a second at most, so a busy device slows the game down.
- Take back, Hint, Go back there, their keys and Backwards all give Space back to the big button.

### Double clicks

- When a click or a tap puts something else under the pointer, a second that begins on that spot within
  half a second does nothing, and leaves the focus alone. The spot reaches 48 pixels each way, and
  after Your turn it's the whole big button.
- Such a press on the big button does count if it's held past the half second, from when it began. But
  if a fish is already aimed or a rush is rolling, its hold starts only when the half second is up.
- Quick clicks on a button that stays put each count, and keys and switches never wait.

### Practice

A market is *winnable* while the fish that are left could still be thrown so that every ticket is sold.
The *losing throw* is the first after which it wasn't winnable.

- A round is practice from its first Take back, Hint or Go back there until a new round starts. Its
  receipt never says "New best". Selling out says "Sold out in practice", and offers Play again first.
- Take back puts the round back to just before the last throw, with that fish in hand and the beat
  waiting. It works in the air and on the receipt, makes no sound, and is off before the first throw.
- A hint takes the advice's place until the next throw or take back. It names and marks the soonest
  ticket that keeps the market winnable, or else the losing throw. It's off once the ice is empty.
- Nothing else gives away the losing throw until the receipt, which names and marks it at Closing
  time. Go back there takes back that throw and all later ones.
- Take back and Hint give up a hold, and pause a rush until the next throw. Unlike a pause, they keep
  in hand a fish that has been let go but hasn't left, and Take back then undoes nothing more.
- The three buttons and their keys do nothing while the fishmonger plays or the help is open. Z and H
  count once when they're held down, and do nothing with Ctrl, Alt or Command.

### Markets and Backwards

- The page opens at the pace that was last chosen in this browser, or at Take your time if none can be
  read. Your turn offers the first market that isn't sold out at that pace, or First Light if all are.
- The day's market goes by the device's date when the page was opened.
- Backwards starts a new round of the market that's being played or watched, with the ice and the
  tickets both reversed, and the same heights, sky and opening beat. Pressing it again starts a new
  round forwards.
- It's off during the opening show. It's also off at First Light, at Cannery Row and on nearly one day
  in four, which couldn't be sold out backwards. There it says why, when it's pointed at or pressed,
  and leaves the round alone.
- While it's on, the scoreboard, the Best streak panel and Your turn say "Harbor Steps, backwards", and
  Harbor Steps' card is the current one. The cards, and the market that's offered when the page opens,
  go by the forward records alone.
- Start over, Play again, Show me, See it done, Your turn and a change of pace stay backwards. A
  market's card, Next market and a reload go forwards.

### Saving

- A streak is saved in this browser as soon as it beats the record, even if the round is never
  finished. Past days' records stay in storage, but aren't shown.
- If a save fails, the page says so, and tries again with each new record and at the end of each round,
  even in practice. Once there's room, the tab's unsaved records are merged with whatever is stored by
  then. A record that was saved and then cleared doesn't come back.
- A saved record that's damaged is ignored, and the others are kept. If the saved text isn't a set of
  records at all, as when it's cut short, nothing is rescued, and they start afresh. The Best streak
  panel says so until the next save, which copies that text to "records.unread" in the storage.
- A choice of pace never changes a tab that's already open. One that can't be saved holds for this
  visit, with no warning.

### The screen and screen readers

- In any window that's at least 320 by 568, or at least 667 by 375, a round starts with the scene, the
  advice, the tickets and the whole big button on screen. The scene shrinks to make room.
- Where this round's chart doesn't fit, it scrolls sideways and follows the fish in hand. It shows a
  marked losing throw too if there's room for both, and always on the receipt.
- How to play opens at its title. Got it, Escape or a click outside closes it, and so does Space or
  Enter as it opens.
- With forced colors, as in a contrast theme, the aimed ticket, its height, its arc and the buttons that
  are on take the theme's highlight. The scene and the fish keep their own colors.
- Once the ice is empty, the big button says "All thrown", on screen and to a screen reader. A screen
  reader also hears each hint and each take back, even one that repeats the last.

## Limits

- Stet's pages are experimental, and this one has been tried only in Chromium. Nobody has tried a real
  phone, switch, screen reader or Windows contrast theme, or listened to the notes.
- Of two tabs that save in the same instant, one may lose its record, and a browser that's killed can
  lose its last minute of saves.
- On a phone, the notice of a failed save can cover Hint or part of the big button. Once it's
  dismissed, it doesn't return while saves keep failing.
- Each press of a refused Backwards adds another notice.
- A screen reader isn't told what a hold is aimed at.
- Z and H need a keyboard layout that types those letters.
- Larger default type can push the toolbar off the side.
- No test checks the fit with a real scroll bar, since page tests don't draw one.

## How it's checked

### What's proved

- **Beats and sales** (round.stet). Each throw uses one of the market's heights, and lands that many
  beats later. A beat is a drop exactly when two or more fish land on it, and a sale exactly when one
  does and it matches the ticket. Any other miss gets the right cause, and no later throw changes a
  beat that's gone. A round is over exactly when every fish has landed and every ticket has been called.
- **The scores** (round.stet, streak.stet). The number sold counts the sales so far, and a market is
  sold out exactly when every ticket was one. The best streak is the longest, and the earliest of those
  that tie. The current one goes back just to the last miss. Each fish that has been thrown is counted
  once, as in the air, sold or the cat's.
- **The advice to hold** (words.stet). It's given exactly when the rule above says, and a fish that's
  thrown to the ticket that it names is sold, unless a later one is thrown onto its beat.
- **The markets** (market.stet, puzzle.stet, demo.stet). A market follows its recipe, and its ice has
  the same fish as its tickets. Every market has a solution in its own heights, and the fishmonger
  sells it out with the button, at either pace, however uneven the frames are. A backwards market has
  the ice and the tickets reversed, and is refused exactly when no throws could meet its orders.
- **The hold** (pace.stet, play.stet). A longer hold never throws lower, each height lasts at least a
  quarter of a second, and a late frame never skips one. A fish that's let go leaves at the height that
  was aimed at. Pressing, cancelling and pausing leave the round and the beat's time alone.
- **The beat** (pace.stet, play.stet). It strikes on just the frame when its time is up, and carries
  over the spare time unless the next one waits. While there are fish to throw, a rush's beat is at
  least a second longer than the top height's hold. A rolling rush throws a fish on each beat, as the
  rule above says. Otherwise time alone never throws a fish that hasn't been let go.
- **Hints** (hint.stet, puzzle.stet). A market is called lost exactly when it isn't winnable, and the
  losing throw gets the blame. Otherwise the hint is the lowest throw that keeps it winnable. Following
  the hints sells it out, and any other ending has a losing throw.
- **Practice** (play.stet). Going back to a fish leaves the play as it was when the beat waited for that
  fish, but in practice and with the button up. Take back and Hint do to the round, the hold and a rush
  just what the rules above say. After the first of them, only what came before counts for a record.
- **The records** (records.stet). A record's length is the longest run of sales in its throws, or 0 if
  it doesn't fit its market. Merging unsaved rounds with the stored records keeps the longer streak of
  each, or the stored one in a tie, and touches no other. Directions and paces never share a record,
  and nor do markets whose ids differ. Records that are written as text read back the same.

The fishmonger's play, the search for a hint and turning a market backwards are proved to end, and not
to panic unless a search runs out of stack. No other panic is ruled out. The compiler also checks a
claim in app.stet, that the page's code saves only through `game.keep_record`, `game.remember_pace` and
`sound.toggle`.

### What's only tested

- **Input.** Keys, a mouse, touch and switches are tried after each kind of false start, and against
  each other. Double clicks are compared with single ones, and tried on each side of the half second.
- **A person's timing.** A player who thinks for almost a second can sell out the seven markets and four
  daily ones in a rush. A round can be finished after any presses, and the page pauses when it should.
- **The markets.** The ice really is out of order, for the seven markets and three years of daily ones,
  and the kinds come in even shares. The seven markets and their ids don't change under old records.
- **All that's shown or heard.** Page tests read back the rail, the rest of the advice, the hints, the
  scores, the scene, the charts, the receipt and what a screen reader is told. They check the fit at
  about 260 sizes, with a mouse and with touch. A fake speaker hears the notes, and forced colors are
  measured in pictures from Chromium's emulation.
- **Practice and Backwards on the page.** Their buttons and keys do what the rules say, practice saves
  nothing of its own, and backwards rounds are filed as backwards.
- **Saving.** Tests cover which rounds are offered to the records, the remembered pace, reloads, two
  tabs, full storage and damaged text. They also compare the storage with a model after random events.
  Two `tested claim`s in game.stet say that a round is filed under the market and pace being played,
  and that a "New best" holds the record.

### What's checked at run time

The page checks that a recipe makes sense, a market's heights rise, a fish is thrown only when one is
due, a beat never strikes past one that is, and only a forward stall is turned backwards. A slip there
would panic. Each saved record is checked against its market whenever it's read.

## The code

The page is in site/src, and a view's styles are in the .css file beside it. site/style.css has the
shared styles, and site/layouts.css names each layout and the sizes at which it applies.

| What | Files |
|-|-|
| The rules, with no vars or views | salmon, market, puzzle, round, streak, pace, play, hint, records |
| Lemmas about counting and the hint's search | proofs/round, proofs/puzzle, proofs/hint |
| Other plain code | stalls, demo, flight, words |
| The state and the clock | game |
| The records in the browser's storage | record_book |
| Input | keys, hold, pointer, double_click |
| The scene | scene, backdrop, people, floor, fish |
| The rest of the page | app, toolbar, scoreboard, controls, aids, rail, receipt, chart, this_round, best, picker, help |
| Sound | sound, speaker |

A module's tests are in the .tests file beside it, and controls.tests has those of the hold. Three
subjects span several modules, and have files of their own: backwards.tests, layout.tests and
saving.tests. The shared helpers are in player.tests for opening and playing the page, screen.tests for
reading it back, inputs.tests for the ways to press, and samples.tests for markets and saved text. The
scripts in test/ drive Chromium themselves, for what a page test can't do.

Jugglers know these patterns as siteswaps. A market starts with its ice in order, and is shuffled only
by swaps that keep its solution good, which is why it can always be won. A backwards one gets its
solution from the search that gives hints.

The page uses Stet's look, icons, dialog, toasts and tooltips, and widgets/shortcuts for Z and H. That
runs a command when a key goes down, so it can't time a hold of Space. The page leaves out three parts:

- It shows no toast for a beat, since that news belongs in the scene and is stale by the next.
- It doesn't use extra/undo, since a round is only its throws, so there's no history to keep.
- It doesn't use extra/zoomable, since the chart has only to scroll sideways, at one size.
