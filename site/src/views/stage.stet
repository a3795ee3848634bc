// The ring's canvas, and a caption below it.
import browser
import page
import ../aiming
import ../clock
import ../ink
import ../session
import ../stage/scene
import ./replay { Outcome }

pub view Stage() {
  var size: page.Rect? = none

  task measure { await page.watch_rect("#stage", rect => @size = rect) }

  task paint {
    restart on clock.time, session.game, aiming.preview, @size

    if @size is none { return }
    canvas = document.element("canvas#stage")
    sheet = ink.fresh_sheet(canvas) else return
    scene.draw(sheet, session.game, clock.time, aiming.preview)
  }

  <div class="stage">
    <div class="picture">
      <canvas id="stage" role="img" aria-label="Two jugglers passing clubs in a ring"></canvas>
    </div>
    <Caption/>
  </div>
}

view Caption() {
  <div class="caption">
    if session.phase != :lobby and clock.bout.is_over() {
      <p class="banner" role="alert"><Outcome/></p>
    } else if session.phase == :replay {
      <p class="stamp">"Replay"</p>
    }
  </div>
}
