import ./controls { Controls }
import ./scene { Scene }
import ./scoreboard { Commentary, Scoreboard }

view Page() {
  <main class="dark" on.keydown={controls.key_down(event)} on.keyup={controls.key_up(event)}>
    <header><h1>"Salmon in the Air"</h1></header>
    <div class="stall">
      <div class="stage"><Scene/><Scoreboard/></div>
      <Commentary/>
      <Controls/>
    </div>
  </main>
}
