import widgets/shortcuts
import widgets/toasts
import widgets/tooltips
import ./commands
import ./plan
import ./rules/words { duration }
import ./views/board { Board }
import ./views/inspector { Inspector }
import ./views/lamps { Legend }
import ./views/toolbar { Toolbar }

view Page() {
  var listener = shortcuts.Listener()

  <div
    class="app dark"
    on.keydown={if @listener.press(event, commands.all) is some(command) { commands.run(command) }}
  >
    <header class="masthead">
      <hgroup>
        <h1>"Rehearsal Order Planner"</h1>
        <p>"Drag a movement or a whole work, and put out the amber lamps."</p>
      </hgroup>
      <p class="total">"Total waiting" <strong>{duration(plan.waiting)}</strong></p>
    </header>
    <div class="bar"><Legend/><Toolbar/></div>
    <main class="desk"><Board/><Inspector/></main>
    <p class="news" role="status">{plan.news}</p>
    <toasts.ToastList/>
    <tooltips.Tooltips/>
  </div>
}
