import ./views/board { Board }
import ./views/score { Score }
import ./views/stage { Stage }
import ./views/turn { Turn }

view Page() {
  <main class="dark">
    <header><h1>"Stolen in " <em>"Midair"</em></h1></header>
    <div class="arena"><Score/><Stage/></div>
    <section class="table" aria-label="Timeline" tabindex="-1">
      <Board/>
      <Turn/>
    </section>
  </main>
}
