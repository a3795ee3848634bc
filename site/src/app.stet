import browser
import ./board/timeline
import ./game { Game }
import ./ink
import ./stage/scene

const exhibition = game.exhibition()

var clock = 1.0

task perform {
  loop {
    now = await Window.next_frame()
    @clock = 1.0 + (now / 400.0).floor_mod(F64(exhibition.moves.size))
    if sheet_for(document.element("canvas#stage")) is some(sheet) {
      scene.draw(sheet, exhibition, @clock)
    }

    if sheet_for(document.element("canvas#board")) is some(sheet) {
      timeline.draw(sheet, exhibition, @clock)
    }
  }
}

fn sheet_for(canvas: HTMLCanvasElement?) -> ink.Sheet? { ink.fresh_sheet(try canvas) }

view Page() {
  <main class="dark">
    <h1>"Stolen in Midair"</h1>
    <canvas id="stage" role="img" aria-label="Two jugglers passing clubs"></canvas>
    <canvas id="board" role="img" aria-label="The next nine beats"></canvas>
  </main>
}
