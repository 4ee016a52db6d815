# Salmon in the Air

A one-button juggling game, in HTML and SVG. A fishmonger tosses salmon to a wrapper who can catch
one on each beat. The fish come off the ice in one order and the customers want them in another, so
the early ones have to go high while the later ones slip underneath.

It's written in Stet, whose pages are experimental. It has been tried only in Chromium.

    stet run --watch    # serves it at http://127.0.0.1:8080, with Node 22.15 or later
    stet test           # runs the tests, some of them in Chromium. --scripts adds those in test/
    stet prove          # proves the claims
    stet release        # writes the site to site/dist

## How to play

Hold the big button or Space. The light moves along the tickets as you hold, and you let go when it's
on one that matches the fish in your hand. If you go too far, press Escape or slide off the button.
With a switch or voice control, one click starts the hold and another ends it.

- **Take your time** has the beat wait for each throw. In **Rush hour** it waits only for the first,
  or after a pause.
- There are seven markets, and a new one each day. Some have heights missing, so the nearest ticket
  can be a trap. **Show me** has the fishmonger play a solution.
- The chart under the stall draws each throw as an arc. The one below it keeps your best streak, for
  each market and pace, in this browser.
- **Take back** (Z) undoes a throw. **Hint** (H) names a ticket to throw to, or else the throw that
  lost the market, and **Go back there** returns to just before it. Any of them makes the round
  practice, which sets no record.
- **Backwards** makes a second puzzle of a market, with its ice and its tickets both in reverse order
  and a best streak of its own. It's off where that puzzle would have no answer.

## Limits

- A dismissed notice doesn't return while saves keep failing.
- A screen reader isn't told what a hold is aimed at.
- Z and H need a layout that types those letters.
- Larger default type can push the toolbar off the side.

## The rules

From the brief:

1. Every throw lands a whole number of beats later.
2. Two fish on one beat always cause a drop.
3. A sale counts only when the fish matches the next ticket.
4. Each order list can be met with the available heights.

Where the brief was silent:

- The next ticket is that of the customer whose beat it is. A customer who's missed leaves, so one
  mistake ends a streak but doesn't spoil the rest of the market.
- A drop loses every fish on that beat, even one that was right. A fish that isn't sold is gone.
- When just one free ticket of the right kind is in reach, and it takes more than a tap, the advice
  gives its number. It never says which of several is right.
- A fish leaves only on a beat. Pressing again before then starts its aim over. In a rush, a fish
  that hasn't been aimed goes at the lowest height, and one that's still held goes as it is.
- A hold goes on until the key, mouse or finger that's keeping it lets go. One that a click started
  can be ended with any of them.
- When a click or a tap puts something else under the pointer, a second that begins on that spot within
  half a second does nothing, and leaves the focus alone. The spot reaches 48 pixels each way, and
  after Your turn it's the whole big button. Quick clicks on a button that stays put each count, and
  keys and switches don't wait.
- Such a press on the big button does count if it's held past the half second, from when it began. But
  if a fish is already aimed or a rush is rolling, its hold starts only when the half second is up.
- Escape, the help, Markets and leaving the tab all pause. Pausing gives up a hold, but a fish that
  has been let go still leaves on its beat. While a tooltip shows, Escape only closes that.
- In any window that's at least 320 by 568, or at least 667 by 375, a round starts with the scene, the
  advice, the tickets and the whole big button on screen. The scene shrinks to make room.
- How to play opens at its title. Got it, Escape or a click outside closes it, and so does Space or
  Enter as it opens.
- With forced colors, as in a contrast theme, the aimed ticket, its height, its arc and the buttons that
  are on take the theme's highlight. The scene and the fish keep their own colors.
- Once the ice is empty, the big button says "All thrown", on screen and to a screen reader.
- The page opens at the pace that was last chosen in this browser, or at Take your time if none can be
  read. Your turn offers the first market that isn't sold out at that pace. A choice that can't be
  saved holds for this visit, with no warning, and a choice never changes a tab that's already open.
- A gap between frames counts as a tenth of a second at most, so a stall slows the game down.
- A streak is saved as soon as it beats the record, even if the round is never finished. A tie keeps
  the earlier chart. The fishmonger's own rounds don't count.
- If a save fails, the page says so, and tries again with each new record and at the end of each round.
  Once there's room, that saves the tab's unsaved records, whatever has been stored or cleared
  meanwhile. For each, the longer streak is kept, and a tie keeps the one that's stored. A record that
  was saved and then cleared doesn't come back.
- A saved record that's damaged is ignored, and the others are kept. If the saved text isn't a set of
  records at all, as when it's cut short, they start afresh, and the next save copies that text to
  "records.unread" in the browser's storage. The Best streak panel says so until a new streak has been
  saved. Nothing is rescued from the text.
- Records stay in the browser's local storage, which has two limits. Of two tabs that save in the same
  instant, one may lose its record, and a browser that's killed can lose its last minute of saves.
- The day's market goes by the device's date when the page was opened. Past days' records stay in
  storage, but aren't shown.

Practice:

- A market is *winnable* while the fish that are left could still be thrown so that every ticket is
  sold, in any way at all. The *losing throw* is the first after which it wasn't winnable.
- Take back puts the round back to just before the last throw, with that fish in hand and the beat
  waiting. It works in the air and on the receipt, and is off before the first throw. A key that's
  held down counts once, and going back makes no sound.
- A hint takes the advice's place until the next throw or take back. It names and marks the soonest
  ticket that keeps the market winnable, or else the losing throw. It's off once the ice is empty.
- Nothing else gives away the losing throw until the receipt, which names and marks it at Closing
  time. Go back there takes back that throw and all later ones.
- A round is practice from its first Take back, Hint or Go back there until a new round starts.
  Reading the receipt, pausing and Show me don't make it so.
- Practice sets no record, even with a fish that was already in the air, and never says "New best".
  A record that the round set before then stays, and if it couldn't be saved, that's still tried again
  at the round's end. Selling out says "Sold out in practice", and offers Play again first.
- Take back and Hint give up a hold, and pause a rush until the next throw. Unlike a pause, they keep
  in hand a fish that has been let go but hasn't left, and Take back then undoes nothing more.
- The three buttons and their keys give Space back to the big button. They do nothing while the
  fishmonger plays or the help is open, and Z and H do nothing with Ctrl, Alt or Command.
- A screen reader hears each hint and each take back, even one that repeats the last.
- Where this round's chart doesn't fit, it scrolls sideways and follows the fish in hand. It shows a
  marked losing throw too if there's room for both, and always on the receipt.

Backwards:

- Backwards starts a new round of the market that's being played or watched, with the ice and the
  tickets both reversed, and the same heights, sky and opening beat. Pressing it again starts a new
  round forwards. It gives Space back to the big button, and is off during the opening show.
- It's also off at a market that no throws could sell out backwards, which are First Light, Cannery Row
  and nearly one day in four. It then says why, when it's pointed at or pressed, and leaves the round
  alone.
- While it's on, the scoreboard, the Best streak panel and Your turn say "Harbor Steps, backwards", and
  Harbor Steps' card is still the current one.
- Start over, Play again, Show me, See it done, Your turn and a change of pace stay backwards. A
  market's card, Next market and a reload go forwards.
- A backwards market has its own record at each pace. A backwards round never changes a forward
  record, nor the other way round. The cards, and the market that's offered when the page opens, go by
  the forward records alone.

## What's proved

These hold for every market and every series of throws, presses and frames. They're about the game's
rules, and stop where the page takes over. No proof covers which rule a click or a key reaches, what's
drawn, or whether a record gets into the browser's storage. Nor do they rule out a panic, except in the
fishmonger's play, the search for a hint and turning a market backwards.

**Beats and sales** (round.stet, words.stet)

- Each throw uses one of the market's heights, and a fish that's thrown to height *h* comes down
  exactly *h* beats later.
- A beat is a drop exactly when two or more fish come down on it. It's a sale exactly when one does,
  and that fish is the kind on the beat's ticket. Any other miss is put down to the right cause. A
  later throw can't change what happened on a beat, and a ticket isn't counted before its beat.
- A round is over exactly when every fish has been thrown and has come down, and every ticket has
  been called.
- The advice says to hold exactly when just one free ticket of the fish's kind is in reach, and it takes
  more than a tap. It names that ticket, and a fish that's thrown to it is sold, unless a later one is
  thrown onto its beat. The other advice, such as "A quick tap is enough", is only tested, and so is
  that the rail lights the ticket with that number.

**The scores** (round.stet, streak.stet)

- The number sold is the number of tickets that were sales, and a market is sold out exactly when
  they all were.
- The best streak is unbroken, there's none longer, and it's the earliest of those that tie. The
  current streak goes back just to the last miss.
- The fish in the air are just those that have yet to land, and the cat's are just those that landed
  without a sale. With the number sold, they add up to the number thrown.

**The markets** (market.stet, round.stet, demo.stet)

- A market has its recipe's heights, opening and number of orders, and no kinds but the recipe's. Its
  ice has the same fish as its tickets.
- Every market that can be made, including each day's, has a solution that uses only its own heights,
  and those throws sell every ticket.
- Every market can be sold out with the button, at either pace and without pausing. However long or
  uneven the frames are, the fishmonger finishes and serves everyone. He reacts within a frame, so a
  player who stops to think is only tested.

**Time and the button** (pace.stet, play.stet)

- A longer hold never gives a lower throw, and each height has a window of at least a quarter of a
  second. A late frame never skips a height. While there are fish to throw, a rush's beat is at least
  a second longer than the hold for the top height.
- A beat strikes on just the frame when its time is up. The time that's left over counts towards the
  next, unless that one has to wait for a throw.
- While the beat is waiting, letting go throws the height that was aimed at. A fish that's let go
  early leaves on the beat, at that height.
- Letting go sets a rush rolling, and only a pause stops it. Each beat then throws a fish: one that's
  still held at the height that the hold has reached, and one that wasn't aimed at the lowest. At any
  other time, time alone never throws a fish that hasn't been let go.
- Pressing, cancelling and pausing leave the round and the beat's time alone.

**Practice** (hint.stet, puzzle.stet, play.stet)

- A market is called lost exactly when no round that begins with the same throws sells every ticket.
  The throw that's blamed is the first after which that was so.
- Otherwise, while there's a fish in hand, the hint is the lowest throw that keeps it winnable. A round
  that's over and still winnable is sold out, so following the hints sells it out, and any other
  ending has a losing throw. Turning those into words and marks is only tested.
- The search for a hint ends, and can't panic unless it runs out of stack, at two calls for each fish.
- Going back to a fish leaves the play just as it was when the beat waited for that fish, but for being
  practice, with the button up. Take back goes back one throw, or only keeps in hand a fish that was
  let go. Hint changes no throw. Both give up a hold and pause a rush, and do nothing when they're off.
- The first hint or take back makes the round practice. From then on, only what happened before that
  moment counts towards a record, whatever the player does. That the page saves only that part is only
  tested.

**Backwards** (market.stet, puzzle.stet, records.stet)

- A backwards market has the ice and the tickets reversed, and the same heights and opening. It has a
  solution like any other, so what's proved above of the fishmonger, the advice and practice holds too.
- A market can be turned backwards exactly when some throws would then bring each fish to its own ticket
  of the right kind. The search for them ends, and can't panic unless it runs out of stack.
- Setting a backwards record leaves every forward record as it was, and the other way round. That the
  button starts the reversed market, and that its rounds are filed as backwards, are only tested.

**The records** (records.stet)

- A record's length is the longest run of sales in its saved throws, or 0 if there's no record that
  fits the market.
- A round with a longer streak becomes the record, chart and all. A tie or a shorter one changes
  nothing, and no other record is ever touched.
- Each market has a separate record for each direction and pace, so long as no two markets have the
  same id. The ids are only tested.
- Merging a tab's unsaved records with the stored ones keeps the longer streak of each, and the stored
  one in a tie, and leaves the rest alone. That the page merges them with what's really in storage, and
  saves the result, is only tested.
- Records that are written as text read back the same.

The compiler also checks that the page's code saves only through `game.keep_record`,
`game.remember_pace` and `sound.toggle`. (app.stet)

## What's only tested

- That the page passes on the keys, the pointer, touch and the browser's frames, and pauses when it
  should. Each input is tried after each kind of false start, and against the others. Three markets
  are played through in Rush hour on the page.
- Double clicks and double taps. In four windows, two are compared with one on the cards, Markets, Your
  turn, the help, a notice and Go back there, over each button that comes under them. Presses are tried
  on each side of the half second.
- Switches and voice control. The tests send the events that Chromium does for them, and nobody has
  tried a real device.
- That a player who stops to think for almost a second, and holds by the clock, can sell out the seven
  markets and four daily ones in a rush. That a round can be finished after any presses at all.
- That the ice really is out of order, for the seven markets and three years of daily ones, and that
  the kinds come in even shares. That the seven markets and their ids don't change under old records.
- Everything that's shown or heard. Page tests read back the rail, the scores, the fish in flight, the
  charts and the receipt, and check the first screen at about 180 sizes, with a mouse and with a touch
  screen. The notes are checked through a fake speaker, and nobody has listened to the real ones.
- When a round is offered to the records, and that the fishmonger's aren't. That it's filed under the
  stall and the pace being played, and that a "New best" holds the record, are `tested claim`s, tried
  after each event of the page tests.
- Practice on the page: its buttons and keys, when they're off, what a hint and the receipt say and
  mark, and that the stored records stay as they were. Hints are also compared with playing out every
  ending of 24 small markets. What a screen reader is told is read from the page's live regions, and
  nobody has listened to a real one.
- Backwards on the page: the button, the name, what stays backwards, that the cards go by the forward
  records, and that it all fits, with a mouse or a touch screen. Which of the markets are refused.
- That the buttons and the bubble fit on a phone, that the chart follows the fish in hand, and that the
  help opens at its title.
- Forced colors, dark and light, by measuring contrast in pictures of the built page. That's Chromium's
  emulation, and nobody has tried a real Windows theme.
- Saving, including reloads, two tabs and full storage, and that a damaged record spares the others.
  What's stored is compared with a model after random series of streaks, full storage, clearing and
  another tab's saves.
- That the Best streak panel says so just when the records can't be read.
- That the pace is remembered, and that choosing it leaves other tabs and the records alone.

## What's checked at run time

A recipe makes sense, a market's heights rise, a fish is thrown only when one is due, a beat never
strikes past one that is, and only a forward stall is turned backwards. A slip there would panic. Each
saved record is checked against its market whenever it's read.

## The code

The page is in site/src, and a view's styles are in the .css file beside it. The scripts in test/ drive
Chromium themselves, for what a page test can't do.

| | Files |
|-|-|
| The rules, with no vars or views | salmon, market, puzzle, round, streak, pace, play, hint, records |
| Lemmas about counting and the hint's search | proofs/round, proofs/puzzle, proofs/hint |
| Other plain code | stalls, demo, flight, words |
| The state and the clock | game |
| The saved records | record_book |
| The scene | scene, backdrop, people, floor, fish |
| Input | keys, hold, pointer, double_click |
| The rest of the page | app, toolbar, scoreboard, controls, aids, rail, receipt, chart, this_round, best, picker, help |
| Sound | sound, speaker |

Jugglers know these patterns as siteswaps. A market starts with its ice in order, and is shuffled only
by swaps that keep its solution good, which is why it can always be won. A backwards one gets its
solution from the search that gives hints.

The page uses Stet's look, icons, dialog, toasts and tooltips, and widgets/shortcuts for Z and H. That
runs a command when a key goes down, so it can't time a hold of Space. The page leaves out:

- A toast for each beat, since that news belongs in the scene and is stale by the next.
- extra/undo, since a round is only its throws, so there's no history to keep for a take back.
- extra/zoomable, since the chart has only to scroll sideways, at one size.
