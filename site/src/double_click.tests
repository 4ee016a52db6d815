// Double clicks whose first click puts something else under the pointer.
import test_tabs { BoundingBox, BrowserTab, css, role, wait }
import ./inputs { Input, assistive_click, begin_hold, end_hold }
import ./player {
  aim_and_release, choose_market, click_and_settle, let_click_settle, open_quiet_game, throw_all,
  throw_button,
}
import ./pointer { Spot }
import ./screen { card_of, is_left_with, is_practice, pace_on, thrown, title }

with test_tabs

type Gesture =
  | one_burst  // Both clicks are sent before the page can answer the first.
  | clicks(gap: Duration)
  | taps(gap: Duration)

const gestures: List<Gesture> = [:one_burst, :clicks(0ms), :clicks(100ms), :taps(0ms), :taps(100ms)]

// A step has to name an element, and this one is at every spot. The help has its backdrop.
fn surface(tab: BrowserTab) -> Text {
  css(if is_help_open(tab) { "dialog" } else { "html" })
}

fn point_at(tab: BrowserTab, spot: Spot) {
  corner = tab.bounding_box(surface(tab))
  tab.point_at(surface(tab), spot.x - corner.x, spot.y - corner.y)
}

fn press_down(tab: BrowserTab, spot: Spot, gesture: Gesture) {
  if gesture is :taps(_) {
    corner = tab.bounding_box(surface(tab))
    tab.finger_down(surface(tab), spot.x - corner.x, spot.y - corner.y)
  } else {
    point_at(tab, spot)
    tab.pointer_down()
  }
}

fn let_go(tab: BrowserTab, gesture: Gesture) {
  if gesture is :taps(_) { tab.finger_up() } else { tab.pointer_up() }
}

fn click_once(tab: BrowserTab, spot: Spot, gesture: Gesture) {
  press_down(tab, spot, gesture)
  let_go(tab, gesture)
}

fn click_twice(tab: BrowserTab, spot: Spot, gesture: Gesture) {
  match gesture {
    :one_burst => {
      point_at(tab, spot)
      tab.double_click(surface(tab))
    }
    :clicks(gap) | :taps(gap) => {
      click_once(tab, spot, gesture)
      wait(gap)
      click_once(tab, spot, gesture)
    }
  }

  wait(1s)
}

// A real hand keeps the button down for a moment. The pointer stays where it is.
fn double_click_by_hand(tab: BrowserTab) {
  for gap in [0ms, 100ms] {
    wait(gap)
    tab.pointer_down()
    wait(60ms)
    tab.pointer_up()
  }
}

// The middle of the part that two boxes share.
fn shared_spot(a: BoundingBox, b: BoundingBox) -> Spot {
  Spot {
    x: (max(a.x, b.x) + min(a.x + a.width, b.x + b.width)) / 2.0,
    y: (max(a.y, b.y) + min(a.y + a.height, b.y + b.height)) / 2.0,
  }
}

fn middle_of(tab: BrowserTab, target: Str) -> Spot {
  box = tab.bounding_box(target)
  shared_spot(box, box)
}

fn is_help_open(tab: BrowserTab) -> Bool { tab.count(role(:dialog)) > 0 }

const markets = role(:button, "Markets")

test "a double click on a card starts that market, whatever scrolls under it, and Space throws" {
  set_time_limit(120s)
  gesture = gestures[each(0..gestures.size)]
  (width, height, market, button) = each(
    (1280, 800, "First Light", "Hint"),
    (390, 800, "Harbor Steps", "Backwards"),
    (360, 680, "First Light", "Rush hour"),
  )
  tab = open_quiet_game(size: (width, height), has_touch_screen: gesture is :taps(_))
  place = tab.bounding_box(button)
  click_and_settle(tab, markets)
  card = tab.bounding_box(card_of(market))
  expect card.overlaps(place)
  click_twice(tab, shared_spot(card, place), gesture)
  aim_and_release(tab, 4)
  expect title(tab) == market and pace_on(tab) == "Take your time"
  expect thrown(tab) == "4" and not is_practice(tab)
}

test "a double click on a market's card throws nothing, though the big button scrolls under it" {
  set_time_limit(120s)
  tab = open_quiet_game()
  (width, height) = each((1280, 800), (360, 680))
  tab.resize(width, height)
  button = tab.bounding_box(throw_button)
  tab.click(markets)
  cards = tab.bounding_boxes(css("#markets button"))
  expect cards.any(card => card.overlaps(button))
  for card in cards {
    if not card.overlaps(button) { continue }
    point_at(tab, shared_spot(card, button))
    double_click_by_hand(tab)
    expect tab.is_focused(throw_button) and is_left_with(tab, "")
    wait(1s)
    tab.click(markets)
  }
}

test "a double click on a market's card doesn't ask for the hint that scrolls under it" {
  tab = open_quiet_game()
  button = tab.bounding_box("Hint")
  tab.click(markets)
  cards = tab.bounding_boxes(css("#markets button"))
  card = cards.first_where(it => it.overlaps(button)) else panic("no card is in Hint's place")
  point_at(tab, shared_spot(card, button))
  for _ in 0..2 {
    tab.pointer_down()
    tab.pointer_up()
    wait(100ms)
  }

  expect not is_practice(tab) and tab.is_focused("Hold to throw")
  wait(500ms)
  tab.pointer_down()
  tab.pointer_up()
  expect is_practice(tab)
}

test "a double click on Markets keeps the round, and both clicks on Take back count" {
  gesture = gestures[each(0..gestures.size)]
  (width, height) = each((683, 650), (390, 800))
  tab = open_quiet_game(size: (width, height), has_touch_screen: gesture is :taps(_))
  throw_all(tab, [4, 1])
  click_twice(tab, middle_of(tab, markets), gesture)
  tab.press("space")
  expect title(tab) == "First Light" and thrown(tab) == "4 1 1"
  wait(1s)
  tab.hover("Take back")
  click_twice(tab, middle_of(tab, "Take back"), gesture)
  expect thrown(tab) == "4"
}

test "a double click that closes the help over the big button leaves a rush paused" {
  gesture = gestures[each(0..gestures.size)]
  tab = open_quiet_game(has_touch_screen: gesture is :taps(_))
  tab.click("Rush hour")
  choose_market(tab, "Harbor Steps")
  aim_and_release(tab, 4)
  spot = middle_of(tab, css("#throw"))
  click_and_settle(tab, "How to play")
  click_twice(tab, spot, gesture)
  wait(5s)
  expect not is_help_open(tab) and thrown(tab) == "4"
}

test "after a double click on Got it, Space throws in a round that isn't practice" {
  gesture = gestures[each(0..gestures.size)]
  tab = open_quiet_game(size: (360, 680), has_touch_screen: gesture is :taps(_))
  click_and_settle(tab, "How to play")
  click_twice(tab, middle_of(tab, "Got it"), gesture)
  tab.press("space")
  expect not is_help_open(tab) and thrown(tab) == "1" and not is_practice(tab)
}

test "a double click on Next market starts it, and Space then makes its only throw" {
  set_time_limit(120s)
  gesture = each(Gesture.one_burst, :clicks(0ms), :clicks(100ms))
  tab = open_quiet_game(size: each((1280, 800), (390, 800)))
  throw_all(tab, [4, 1, 1, 3, 1, 2])

  // The receipt has to slide into view first.
  wait(2s)
  tab.hover("Next market")
  click_twice(tab, middle_of(tab, "Next market"), gesture)
  expect title(tab) == "Harbor Steps"
  aim_and_release(tab, 4)
  expect thrown(tab) == "4" and not is_practice(tab)
}

// Everything that scrolls the page, opens or closes something, or gives its place to another.
type Mover =
  | card(market: Text)
  | markets
  | your_turn
  | how_to_play
  | got_it
  | outside_help
  | dismiss
  | go_back_there

const movers: List<Mover> = [
  :card("First Light"), :card("Harbor Steps"), :card("Odd Lots"), :card("High Rafters"), :markets,
  :your_turn, :how_to_play, :got_it, :outside_help, :dismiss, :go_back_there,
]

// Starts afresh, with a round under way, and gives the box that's to be clicked.
fn bring_up(tab: BrowserTab, mover: Mover) -> BoundingBox {
  tab.set_storage_full(false)
  for key in ["records", "pace"] { tab.store(:local, key, none) }
  tab.reload()
  tab.press("space")
  throw_all(tab, [1])
  target = match mover {
    :card(market) => {
      tab.click(markets)
      card_of(market)
    }
    :markets => markets
    :your_turn => {
      tab.click("Show me")
      "Your turn"
    }
    :how_to_play => "How to play"
    :got_it | :outside_help => {
      click_and_settle(tab, "How to play")
      tab.hover("Got it")
      if mover == :got_it { "Got it" } else { css(".first-screen") }
    }
    :dismiss => {
      tab.set_storage_full(true)
      throw_all(tab, [1])
      "Dismiss"
    }
    :go_back_there => {
      tab.press("h")
      "Go back there"
    }
  }

  let_click_settle()
  tab.bounding_box(target)
}

// How things stand, and then how they do after a tap of Space.
fn outcome(tab: BrowserTab) -> List<Text> {
  before = tab.screen()
  scrolled = tab.bounding_box(css("html")).y
  tab.press("space")
  wait(1s)
  [before, "{scrolled}", tab.screen()]
}

test "wherever a click puts something else under the pointer, two do just what one does" {
  set_time_limit(240s)
  (width, height, gesture) = each(
    (1280, 800, Gesture.clicks(100ms)),
    (390, 800, :one_burst),
    (360, 680, :taps(0ms)),
    (844, 390, :taps(100ms)),
  )
  tab = open_quiet_game(size: (width, height), has_touch_screen: gesture is :taps(_))
  for mover in movers {
    box = bring_up(tab, mover)
    help = if mover == :outside_help { some(tab.bounding_box(css("dialog"))) } else { none }
    first_spot = if help is none { shared_spot(box, box) } else { Spot { x: 2.0, y: 2.0 } }
    click_once(tab, first_spot, gesture)
    wait(1s)
    buttons = tab.bounding_boxes(css("button")).filter(button => {
      button.overlaps(box) and not (help?.overlaps(button) else false)
    })

    after_one = outcome(tab)
    for spot in [first_spot] + buttons.map(button => shared_spot(box, button)) {
      _ = bring_up(tab, mover)
      click_twice(tab, spot, gesture)
      expect (mover, spot, outcome(tab)) == (mover, spot, after_one)
    }
  }
}

test "a second click is ignored for just half a second, and only on that spot" {
  tab = open_quiet_game()
  (gap, shift, counts) =
    each((480ms, 0.0, false), (520ms, 0.0, true), (0ms, 40.0, false), (0ms, 60.0, true))
  spot = middle_of(tab, "How to play")
  click_once(tab, spot, :clicks(0ms))
  wait(gap)
  click_once(tab, Spot { ..spot, y: spot.y + shift }, :clicks(0ms))
  expect is_help_open(tab) == not counts
}

test "quick clicks on buttons that stay put each count, even on two that are side by side" {
  gesture = each(Gesture.clicks(0ms), :taps(0ms))
  tab = open_quiet_game(size: (390, 800), has_touch_screen: gesture is :taps(_))
  throw_all(tab, [4])
  click_once(tab, middle_of(tab, css("#throw")), gesture)
  expect thrown(tab) == "4 1"

  // This one is let go before the beat, so the second click starts its aim over.
  aim_and_release(tab, 2)
  for _ in 0..2 { click_once(tab, middle_of(tab, css("#throw")), gesture) }
  wait(1s)
  hint = tab.bounding_box("Hint")
  click_once(tab, Spot { x: hint.x + 30.0, y: hint.y - 15.0 }, gesture)
  click_once(tab, Spot { x: hint.x + 30.0, y: hint.y + 15.0 }, gesture)
  expect thrown(tab) == "4 1" and tab.count(css(".hinted")) == 1
}

test "a key or a switch doesn't wait to press what a click has put there" {
  tab = open_quiet_game()
  place = tab.bounding_box("Hint")
  click_and_settle(tab, markets)
  card = tab.bounding_box(card_of("First Light"))
  click_once(tab, shared_spot(card, place), :clicks(0ms))
  if each(true, false) { tab.press_in("Hint", "enter") } else { assistive_click(tab, "Hint") }

  expect is_practice(tab)
}

test "after the help closes, a press on the big button counts only if it's held past the half second" {
  set_time_limit(120s)
  gesture = each(Gesture.clicks(0ms), :taps(0ms))

  // The second fish may have been let go, and be waiting for its beat.
  (is_let_go, hold, throws) =
    each((false, 300ms, "4"), (false, 1s, "4 4"), (true, 300ms, "4 2"), (true, 600ms, "4 1"))
  tab = open_quiet_game(has_touch_screen: gesture is :taps(_))
  tab.click("Rush hour")
  spot = middle_of(tab, css("#throw"))
  aim_and_release(tab, 4)
  if is_let_go { aim_and_release(tab, 2) }
  tab.click("How to play")
  if not is_let_go { wait(3s) }
  click_once(tab, spot, gesture)
  press_down(tab, spot, gesture)
  wait(hold)
  let_go(tab, gesture)
  tab.press("escape")
  wait(3s)
  expect thrown(tab) == throws
}

// Opens the page at the fishmonger's show, with this pace on.
fn open_show(pace: Str) -> BrowserTab {
  tab = open_quiet_game(pace: pace)
  tab.click("Show me")
  tab
}

test "a double click on Your turn starts the market, and throws nothing" {
  tab = open_show(each("Take your time", "Rush hour"))
  tab.hover("Your turn")
  double_click_by_hand(tab)
  wait(5s)
  expect title(tab) == "First Light" and tab.is_visible(throw_button)
  expect is_left_with(tab, "")
}

test "a mouse or a finger throws only if it's let go over half a second after Your turn" {
  set_time_limit(120s)
  tab = open_show(each("Take your time", "Rush hour"))
  input = each(Input.mouse, :finger)
  for (delay, hold, throws) in [
    (0ms, 0ms, ""),
    (100ms, 60ms, ""),
    (10ms, 480ms, ""),
    (450ms, 60ms, "1"),
    (200ms, 1400ms, "4"),
    (1s, 0ms, "1"),
  ] {
    if input == :finger { tab.tap("Your turn") } else { tab.click("Your turn") }
    wait(delay)
    begin_hold(tab, input)
    wait(hold)
    end_hold(tab, input)
    expect is_left_with(tab, throws)
    if throws == "" { expect tab.count(css(".fuse")) == 0 }
    tab.click("Show me")
  }
}

test "keys and switches throw straight after Your turn" {
  set_time_limit(120s)
  tab = open_show("Take your time")
  for input in [Input.space, :enter, :bare_click, :assistive_click] {
    tab.click("Your turn")
    begin_hold(tab, input)
    wait(300ms)
    end_hold(tab, input)
    expect is_left_with(tab, "1")
    tab.click("Show me")
  }
}

test "a tap that can't be part of a double click throws straight after a round starts" {
  tab = open_show("Take your time")
  tab.press_in("Your turn", "enter")
  tab.click(throw_button)
  expect is_left_with(tab, "1")

  // This card is at the far side of the window from the big button.
  choose_market(tab, "First Light")
  tab.click(throw_button)
  expect is_left_with(tab, "1")
}
