import widgets/tooltips
import ./chart/chart { Chart }
import ./session

view Page() {
  <div class="app">
    <header>
      <img src="/ball.svg" alt=""/>
      <hgroup>
        <p>"Minutes planner"</p>
        <h1>{session.game.title}</h1>
      </hgroup>
    </header>
    <main>
      <section class="panel rotation" aria-label="Rotation"><Chart/></section>
    </main>
    <tooltips.Tooltips/>
  </div>
}
