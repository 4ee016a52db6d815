import ./best { BestStreak }
import ./controls { Controls }
import ./game
import ./keys
import ./picker { Picker }
import ./receipt { Receipt }
import ./scene { Scene }
import ./scoreboard { Commentary, Scoreboard }
import ./sound
import ./speaker { Speaker, WebSpeaker }
import ./this_round { ThisRound }
import ./toolbar { Toolbar }

with Speaker = WebSpeaker {}

// No other handler or task can write over what's saved.
claim never uses Storage.set except [game.keep_record, game.remember_pace, sound.toggle]

view Page() {
  <main class="dark" on.keydown={keys.key_down(event)} on.keyup={keys.key_up(event)}>
    <div class="first-screen">
      <Toolbar/>
      <div class="stall">
        <div class="stage">
          <Scene/>
          <Scoreboard/>
          if game.has_receipt { <Receipt/> }
        </div>
        <Commentary/>
        <Controls/>
      </div>
    </div>
    <ThisRound/>
    <BestStreak/>
    <Picker/>
  </main>
}
