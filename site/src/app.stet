import browser
import ./game { Game }
import ./ink
import ./stage/scene

const exhibition = game.exhibition()

fn perform(canvas: HTMLCanvasElement) {
  loop {
    now = await Window.next_frame()
    sheet = ink.fresh_sheet(canvas) else return
    scene.draw(sheet, exhibition, 1.0 + (now / 400.0).floor_mod(F64(exhibition.moves.size)))
  }
}

view Page() {
  <main>
    <h1>"Stolen in Midair"</h1>
    <canvas
      id="stage"
      role="img"
      aria-label="Two jugglers passing clubs"
      on.mount={await perform(element)}
    ></canvas>
  </main>
}
