import widgets/tooltips
import ./plan
import ./rules/words { duration }
import ./views/board { Board }
import ./views/lamps { Legend }

view Page() {
  <div class="app dark">
    <header class="masthead">
      <hgroup>
        <h1>"Rehearsal Order Planner"</h1>
        <p>"Drag a movement or a whole work, and put out the amber lamps."</p>
      </hgroup>
      <p class="total">"Total waiting" <strong>{duration(plan.waiting)}</strong></p>
    </header>
    <div class="bar"><Legend/></div>
    <main class="desk"><Board/></main>
    <tooltips.Tooltips/>
  </div>
}
