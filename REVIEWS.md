# Reviews

## 2027-01-09, at 94f9d5b

Tried on the built page in Chromium, with keys, a mouse and touch, from 320 by 568 to 1920 by 950:

- All eight markets, and the six that went backwards, each at one of the two paces, with wrong throws,
  hints and take backs. Every hint, losing throw and refusal of Backwards agreed with a separate
  search, and practice saved nothing.
- Daily markets in three time zones, on a leap day, and in 1969 and 2100. Seven kinds of odd or damaged
  record. Full storage, two tabs and reloads.
- Double clicks on the cards, the toolbar and Your turn. Space after clicks elsewhere. The help and
  Markets while the last fish are falling.

Not tried: other browsers, a real phone, a screen reader, sound, a killed browser, and two saves in the
same instant.

### Bugs

**1. After one failed save, a tab can lose every later record, even though storage has room again.**

- Input: open two tabs. With storage full, throw 4 1 at First Light in the first, whose save fails.
  Make room. In the second, throw 4 4 1 at Harbor Steps, which saves. Back in the first, sell out with
  1 3 1 2, and reload.
- Right: First Light is "Sold out". README.md says that a streak is saved as soon as it beats the
  record, and that a failed save is tried again at the end of each round. That works if the second tab
  saves nothing.
- Seen: First Light says "No streak yet". Before the reload, the first tab's card said "Sold out", and
  it kept saying "Your changes couldn't be saved on this device." It never showed the other tab's
  record, and saved nothing more: in a longer run, with the second tab closed, selling out First Light
  again and then Odd Lots were both lost too.
- It also happens without another tab's save, if there's already a record and room is made by clearing
  the site's storage while the tab is open. A page test shows the first case, with `set_storage_full`.

**2. After a double click on a market's card, Space asks for a hint instead of throwing.**

- Input: at 1280 by 800, press Your turn and then Markets. Double-click First Light's card at
  (138, 570), which is where Hint will be once the page has scrolled back. Wait, then hold Space and let
  go.
- Right: the first fish is thrown, in a round that counts. README.md says that Space throws, and that
  such a double click doesn't ask for a hint.
- Seen: the focus is left on Hint. Space throws nothing, gives away "Throw this Sockeye to No. 3.", and
  makes the round practice, so it can set no record. The same happens at 1366 by 650 and 1920 by 950.
- In a window of 390 by 800, the toolbar comes under the top cards. Space then starts "Harbor Steps,
  backwards" after a double click at (321, 68), and Show me after one at (289, 68). After one at
  (147, 68), it changes the pace to Rush hour and remembers that.
- A page test shows the first case, if it uses `double_click`. The one in aids.tests, which uses two
  `pointer_down`s and `pointer_up`s, doesn't.

**3. On a phone that's on its side, How to play opens at its end.**

- Input: at 844 by 390, press How to play.
- Right: it opens at its title and first step, which is the one that says how to throw.
- Seen: it's scrolled to the bottom, with the title and "Hold, then let go" wholly out of sight until
  the player scrolls up. The same happens at 667 by 375, and upright at 320 by 568.

### For the owner to decide

- **Backwards is off at First Light,** the first market that a newcomer meets, and at Cannery Row and
  some days. The ticket asked for it everywhere. The separate search confirms that those two have no
  answer backwards, so README.md's question stands. Each press there adds another copy of the reason,
  and three of them cover most of the scene on a phone, even after moving to another market.
- **Escape doesn't pause while a tooltip shows,** as README.md says. In Rush hour at First Light, throw
  4, rest the mouse on the dimmed Backwards, and press Escape. The rush goes on, and throws the next
  fish at the lowest height. Should Escape do both?
- **The notice of a failed save covers Hint** at 844 by 390, and part of the big button too at 360 by
  680, until it's dismissed.
