# Reviews

Bugs 1 to 7 have been fixed, and the owner has decided the points that were left to them. README.md says
what holds today.

## 2027-01-09, at 94f9d5b

Tried on the built page in Chromium, with keys, a mouse and touch, from 320 by 568 to 1920 by 950:

- All eight markets, and the six that went backwards, each at one of the two paces, with wrong throws,
  hints and take backs. Every hint, losing throw and refusal of Backwards agreed with a separate
  search, and practice saved nothing.
- Daily markets in three time zones, on a leap day, and in 1969 and 2100. Seven kinds of odd or damaged
  record. Full storage, two tabs and reloads.
- Double clicks on the cards, the toolbar and Your turn. Space after clicks elsewhere. The help and
  Markets while the last fish are falling.

Not tried: other browsers, a real phone, a screen reader, sound, a killed browser, and two saves in the
same instant.

### Bugs

**1. After one failed save, a tab can lose every later record, even though storage has room again.**

- Input: open two tabs. With storage full, throw 4 1 at First Light in the first, whose save fails.
  Make room. In the second, throw 4 4 1 at Harbor Steps, which saves. Back in the first, sell out with
  1 3 1 2, and reload.
- Right: First Light is "Sold out". README.md says that a streak is saved as soon as it beats the
  record, and that a failed save is tried again at the end of each round. That works if the second tab
  saves nothing.
- Seen: First Light says "No streak yet". Before the reload, the first tab's card said "Sold out", and
  it kept saying "Your changes couldn't be saved on this device." It never showed the other tab's
  record, and saved nothing more: in a longer run, with the second tab closed, selling out First Light
  again and then Odd Lots were both lost too.
- It also happens without another tab's save, if there's already a record and room is made by clearing
  the site's storage while the tab is open. A page test shows the first case, with `set_storage_full`.

**2. After a double click on a market's card, Space asks for a hint instead of throwing.**

- Input: at 1280 by 800, press Your turn and then Markets. Double-click First Light's card at
  (138, 570), which is where Hint will be once the page has scrolled back. Wait, then hold Space and let
  go.
- Right: the first fish is thrown, in a round that counts. README.md says that Space throws, and that
  such a double click doesn't ask for a hint.
- Seen: the focus is left on Hint. Space throws nothing, gives away "Throw this Sockeye to No. 3.", and
  makes the round practice, so it can set no record. The same happens at 1366 by 650 and 1920 by 950.
- In a window of 390 by 800, the toolbar comes under the top cards. Space then starts "Harbor Steps,
  backwards" after a double click at (321, 68), and Show me after one at (289, 68). After one at
  (147, 68), it changes the pace to Rush hour and remembers that.
- A page test shows the first case, if it uses `double_click`. The one in aids.tests, which uses two
  `pointer_down`s and `pointer_up`s, doesn't.

**3. On a phone that's on its side, How to play opens at its end.**

- Input: at 844 by 390, press How to play.
- Right: it opens at its title and first step, which is the one that says how to throw.
- Seen: it's scrolled to the bottom, with the title and "Hold, then let go" wholly out of sight until
  the player scrolls up. The same happens at 667 by 375, and upright at 320 by 568.

### For the owner to decide

- **Backwards is off at First Light,** the first market that a newcomer meets, and at Cannery Row and
  some days. The ticket asked for it everywhere. The separate search confirms that those two have no
  answer backwards, so README.md's question stands. Each press there adds another copy of the reason,
  and three of them cover most of the scene on a phone, even after moving to another market.
- **Escape doesn't pause while a tooltip shows,** as README.md says. In Rush hour at First Light, throw
  4, rest the mouse on the dimmed Backwards, and press Escape. The rush goes on, and throws the next
  fish at the lowest height. Should Escape do both?
- **The notice of a failed save covers Hint** at 844 by 390, and part of the big button too at 360 by
  680, until it's dismissed.

## 2027-01-09, a second look, at 9ac44c7

The code is as it was for the review above, so its three bugs stand, and the numbers here go on from
them. Tried on the built page in Chromium, where that review hadn't looked:

- Double clicks that close the help or go to the markets. Widths from 320 to 1120 in steps of 10, at
  eight heights, with a mouse and with touch. High contrast, larger default type, a Russian keyboard,
  and what the accessibility tree says during a hold.
- Storage that's blocked altogether, a dismissed notice, five years of daily records, and leaving a rush
  for another page and coming back after a second tab had saved. No record was lost without a warning,
  except as under "For the owner".
- About 900 random holds, clicks and keys. After each, the scores and the stored record agreed with a
  separate count, practice had saved nothing, and the page had logged no error.
- The daily market that has the largest search in twenty years (2046-11-25), whose hints came with no
  stall. The notes sent to the real audio output in one round, with a take back and with sound off.

Not tried: other browsers, a real phone, a real screen reader, listening, a killed browser, and two saves
in the same instant.

### Bugs

**4. A double click that closes the help throws a fish, and sets a paused rush going.**

- Input: at 1280 by 800, choose Harbor Steps and Rush hour, and throw 4. Open How to play, which pauses.
  Close it with a double click outside it, at (1072, 536), where the big button shows behind.
- Right: the help closes, with one fish thrown and the rush still paused, as after a single click there.
  README.md says "A double click doesn't throw." It goes on to name only Your turn and the cards, but
  the harm is the same.
- Seen: the Sockeye is thrown to height 1, which loses the market, and the rush runs on. Five seconds
  later the throws are 4 1 1 1. Taking them back would make the round practice.
- The same happens at 1366 by 650 and 1920 by 950, and with a double tap at 844 by 390. It throws a fish
  at Take your time too.

**5. After a double click on Markets, Space abandons the round.**

- Input: at 683 by 650, which is half of a small laptop's screen, throw 4 1 at First Light. Double-click
  Markets, at (646, 58). Wait, and then tap Space.
- Right: Space throws the third fish, as it does after a single click. README.md says that Markets
  pauses.
- Seen: the focus is left on Harbor Steps' card. Space starts that market, and the round at First Light
  is gone, with no way back to it. Its saved streak stays.
- The same happens at 390 by 800. With a touch screen of 360 by 680, a double tap on the help's Got it
  leaves the focus on Hint, so Space then makes the round practice. These are like bug 2, but neither
  begins with a click on a card.

**6. In high contrast, no ticket ever lights up.**

- Input: turn on forced colors, as a Windows contrast theme does (here, Chromium's emulation of
  `forced-colors: active`). Press Your turn, and hold Space.
- Right: the advice is "Hold until Sockeye No. 3 lights up, then let go.", so that ticket is marked once
  the hold reaches 4. README.md says that the light moves along the tickets.
- Seen: the tickets and the meter are the same, pixel for pixel, before the hold and at height 4, in
  both a dark and a light theme. The player has to work it out from "4 beats" on the button, or from
  the scene. The Sound button can't be seen in either theme. In the light one, a rush's fuse and the
  chart's aimed arc were missing too.

**7. In a window of middling size, every round starts with the big button out of sight.**

- Input: open the page on a tablet of 960 by 600. Scroll down to Your turn, and tap it.
- Right: the big button is on screen, as it is at both 844 by 390 and 1366 by 650. Without a keyboard,
  it's the only way to throw.
- Seen: Your turn isn't on the first screen. Tapping it scrolls the page back to the top, which leaves
  the big button 80 pixels below the window's edge, and the tickets cut off. The same happens with a
  mouse at 683 by 650, 640 by 620 and 960 by 540. At a height of 600, half or more of the button is
  off screen at every width tried from 440 to 960.

### For the owner to decide

- **Once the notice of a failed save is dismissed, later failures are silent.** With storage full, throw
  4 1 at First Light and press Dismiss. Selling out First Light and then Harbor Steps each says "New
  best", with no notice, and both are gone after a reload. README.md says "If a save fails, the page
  says so". Should the notice come back for a later round?
- **A screen reader isn't told what a hold is aimed at.** The big button's name stays "Hold to throw",
  and no live region gives the height or the lit ticket. That leaves only the notes to go by, though the
  advice that's read out says to wait for the light.
- **Z and H do nothing with a Russian keyboard layout,** where those keys type я and р. The buttons
  are the only way then.
- **Larger default type pushes the toolbar off the side.** In Rush hour, the page scrolls sideways with
  24-pixel type at 1280 by 800, and with 20-pixel type at 1024 by 768. At the first, Sound and How to
  play are out of sight, and the fish's names on the tickets get smaller.
