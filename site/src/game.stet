// Who's playing what, the commands that change it, and the clock that drives it.
import storage
import time { Date }
import ./demo
import ./hint as hints
import ./pace { Pace }
import ./play { Aid, Play }
import ./record_book
import ./round { Round }
import ./stalls { Stall }

// The fishmonger plays by himself until the player takes over, and again if they ask to see how a
// market is done.
pub type Mode = welcome | watching | playing

// It's read only as the page opens, so another tab's choice can't change a round that's under way.
live last_chosen_pace = storage.slot("pace", Pace.patient, shows_notice: false)

pub var mode = Mode.welcome
pub var all_stalls = stalls.all(today())
pub var stall = stalls.first_light
pub var pace = @last_chosen_pace.value
pub var play = demo.opening()

// Counts the player's requests for a new round, a hint or a take back. Each is announced even if it
// says the same as the last, and scrolls this round's chart back to the fish in hand.
pub var request_count = 0

// Most views read these and not `play`, so that they aren't drawn again on every frame.
pub live round = @play.round
pub live aim = @play.aim()
pub live rush_state = @play.rush_state()
pub live aid = @play.aid
pub live is_practice = @play.is_practice()
pub live is_playing = @mode == :playing
pub live has_receipt = @is_playing and @round.is_over()

pub live hint = if @aid == :hint { hints.hint_for(@round) } else { none }

// The throw that lost the market, which is kept back until a hint or the receipt tells of it.
pub live losing_throw = if @has_receipt or @hint is some(:lost_by(_)) {
  hints.losing_throw(@round)
} else {
  none
}

// A record is filed under the stall and the pace, so those have to be what's being played.
tested claim if @is_playing { @round.market == @stall.market and @play.pace == @pace }

// This round as it stood when it last beat the record.
var record_breaker: Round? = none

pub live best = record_book.best(@stall, @pace)
pub live best_streak = @best?.best_streak().length else 0

pub live has_set_record =
  not @is_practice and @record_breaker is not none and @best == @record_breaker

// A round is only called a new best while nothing longer is on record.
tested claim if @is_playing and @has_set_record { @round.best_streak().length == @best_streak }

// app.stet claims that records are saved only through this.
fn keep_record() {
  if record_book.offer(@stall, @play) is some(breaker) { @record_breaker = breaker }
}

// The list has only the forward stalls.
live stall_number =
  @all_stalls.find_where(place => place.id == @stall.id) else panic("every stall is in the list")

// The stall after the current one, unless that's the last.
pub live next_stall = @all_stalls.get(@stall_number + 1)

// The current stall the other way round, unless it couldn't be sold out that way.
pub live turned_stall: Stall? = match @stall.direction {
  :forwards => @stall.backwards()
  :backwards => @all_stalls[@stall_number]
}

// Someone who comes back is offered the first market that they haven't sold out.
task pick_up_where_left_off {
  unfinished =
    @all_stalls.find_where(place => not record_book.is_sold_out(place, @pace)) else return
  @stall = @all_stalls[unfinished]
}

fn today() -> Date { time.date(Clock.now() + 1m * Window.utc_offset_minutes()) }

pub fn start(place: Stall) {
  @mode = :playing
  @stall = place
  @play = Play(place.market, @pace)
  @record_breaker = none
  finish_request()
  Window.scroll("html", 0, 0)
}

// A round is played at one pace throughout, so changing it starts over.
pub fn set_pace(new_pace: Pace) {
  // Even if this tab is already at that pace, another may have saved a different one.
  remember_pace(new_pace)
  if new_pace == @pace {
    focus_big_button()
  } else {
    @pace = new_pace
    start(@stall)
  }
}

fn remember_pace(chosen: Pace) { @last_chosen_pace.set(chosen) }

pub fn watch_solution() {
  @mode = :watching
  @play = Play(@stall.market, :patient)
  focus_big_button()
}

fn finish_request() {
  @request_count += 1
  focus_big_button()
}

// Other buttons hand the focus back, or Space would press them again when it was meant to throw.
pub fn focus_big_button() {
  Window.focus(if @is_playing { "throw" } else { "your-turn" })
}

pub fn press() {
  if @is_playing { @play.press() }
}

pub fn release() {
  if @is_playing { @play.release() }
}

pub fn cancel() {
  if @is_playing { @play.cancel() }
}

pub fn pause() {
  if @is_playing { @play.pause() }
}

pub fn can_ask_for(wanted: Aid) -> Bool { @is_playing and @play.can_ask_for(wanted) }

pub fn ask_for(wanted: Aid) {
  if not can_ask_for(wanted) { return }
  @play.ask_for(wanted)
  finish_request()
}

pub fn go_back_to_losing_throw() {
  fish = @losing_throw else return
  @play.go_back_to(fish)
  finish_request()
}

var prefers_stillness = Window.matches_media("(prefers-reduced-motion: reduce)")

live is_clock_needed = match @mode {
  :welcome => not @prefers_stillness
  :watching => true
  :playing => @play.is_moving()
}

task keep_time {
  run while @is_clock_needed

  var last_frame = await next_frame_ms()
  loop {
    now = await next_frame_ms()
    elapsed_ms = max(now - last_frame, 0)
    if @is_playing { advance_round(elapsed_ms) } else { demo.advance(edit @play, elapsed_ms) }
    last_frame = now
  }
}

fn next_frame_ms() -> Int {
  (await Window.next_frame()).to_int() else panic("a frame's time is a small number")
}

// The fishmonger takes a breath after each showing, and begins again.
task repeat_demo {
  run while not @is_playing and @round.is_over()

  await sleep(2s)
  @play = Play(@round.market, :patient)
}

fn advance_round(elapsed_ms: Int) {
  beat = @round.beat
  @play.advance(elapsed_ms)
  if @round.beat > beat { keep_record() }
}

// A button that's let go in another window is never reported.
task pause_when_away {
  loop {
    await Window.wait_for(["blur", "visibilitychange"])
    pause()
  }
}
