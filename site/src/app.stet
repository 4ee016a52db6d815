import ./best { BestStreak }
import ./chart { AimedArc, Chart, LosingArc, Playhead }
import ./controls { Controls }
import ./game
import ./picker { Picker }
import ./receipt { Receipt }
import ./scene { Scene }
import ./scoreboard { Commentary, Scoreboard }
import ./sound
import ./speaker { Speaker, WebSpeaker }
import ./toolbar { Toolbar }

with Speaker = WebSpeaker {}

// No other handler or task can write over what's saved.
claim never uses Storage.set except [game.keep_record, game.remember_pace, sound.toggle]

view Page() {
  <main class="dark" on.keydown={controls.key_down(event)} on.keyup={controls.key_up(event)}>
    <Toolbar/>
    <div class="stall">
      <div class="stage">
        <Scene/>
        <Scoreboard/>
        if game.has_receipt { <Receipt/> }
      </div>
      <Commentary/>
      <Controls/>
    </div>
    <ThisRound/>
    <BestStreak/>
    <Picker/>
  </main>
}

view ThisRound() {
  <section id="this-round" class="panel" aria-label="This round">
    <Chart round={game.round}>
      <Playhead time={game.play.time()}/>
      if game.losing_throw is some(fish) { <LosingArc round={game.round} fish={fish}/> }
      if game.aim is some(height) { <AimedArc round={game.round} height={height}/> }
    </Chart>
  </section>
}
