import ./views/board { Board }
import ./session
import ./views/replay { Outcome, Replay }
import ./views/score { Score }
import ./views/stage { Stage }
import ./views/turn { Turn }

view Page() {
  <main class="dark">
    <header><h1>"Stolen in " <em>"Midair"</em></h1></header>
    <div class="arena">
      <Score/>
      <Stage>
        if session.bout.is_over() {
          <p class="banner" role="alert"><Outcome/></p>
        } else if session.mode == :replay {
          <p class="stamp">"Replay"</p>
        }
      </Stage>
    </div>
    <section class="table" aria-label="Timeline" tabindex="-1">
      <Board/>
      if session.mode == :replay or session.bout.is_over() { <Replay/> } else { <Turn/> }
    </section>
  </main>
}
