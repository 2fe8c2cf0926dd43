import widgets/dialog
import widgets/shortcuts
import widgets/tabs
import widgets/toasts
import widgets/tooltips
import ./commands
import ./dialogs
import ./drag
import ./notices
import ./plan
import ./screen { Screen }
import ./views/board { Board }
import ./views/drag_card { DragCard }
import ./views/hours_form { HoursForm }
import ./views/inspector { Inspector }
import ./views/lamps { Legend }
import ./views/program_tab { ProgramTab }
import ./views/sheet { Sheet }
import ./views/split_dialog { SplitDialog }
import ./views/toolbar { Toolbar }
import ./views/totals { Total, Unplaced }

// Nothing on the page starts over, or clears the program, unless the person has just said yes.
claim before plan.apply(request) {
  if request is :start_over { dialog.confirm returned true }
}

claim before plan.apply(request) {
  if request is :edit_program(:clear) { dialog.confirm returned true }
}

view Page() {
  var listener = shortcuts.Listener()

  <div
    class="app dark"
    on.keydown={
      if @listener.press(event, commands.all()) is some(command) { commands.run(command) }
    }
  >
    <header class="masthead">
      <hgroup>
        <h1>"Rehearsal Order Planner"</h1>
        <p>"Drag a movement or a whole work, and put out the amber lamps."</p>
      </hgroup>
      <Unplaced week={drag.preview}/>
      <Total/>
    </header>
    if plan.is_save_unreadable {
      instead = if plan.is_first_draft { "the first draft" } else { "another one" }
      <p class="alert warning">"The saved week couldn't be read, so this is {instead}."</p>
    }
    <div class="bar">
      <tabs.Tabs
        id="screens"
        aria-label="Views"
        items={Screen.all}
        selected={screen.showing}
        on.select={screen.show(value)}
      >
        view label(it) { {it.title} }
      </tabs.Tabs>
      if screen.showing == :order { <Legend/> }
      <Toolbar/>
    </div>
    if plan.week.program.works.is_empty() and screen.showing != :program {
      <p class="alert">
        "The program has no works. To add one, open the Program tab and choose Add a work."
      </p>
    }
    <main class="desk">
      <tabs.Panel id="screens" class="desk">
        match screen.showing {
          :order => { <Board/><Inspector/> }
          :sheet => <Sheet/>
          :program => <ProgramTab/>
        }
      </tabs.Panel>
    </main>
    <News/>
    if dialogs.splitting is some(row) { <SplitDialog key={row.id} row={row}/> }
    if dialogs.setting_hours is some(session) { <HoursForm key={session} session={session}/> }
    <dialog.ConfirmDialog/>
    <DragCard/>
    <toasts.ToastList/>
    <tooltips.Tooltips/>
  </div>
}

view News() {
  <p class="news" role="status">
    if notices.news.is_empty() and plan.is_first_draft and screen.showing == :order {
      "The trombones sit out half of Monday. Try moving the second Finale up, by dragging it or with Alt+↑."
    } else {
      "{notices.news}"
    }
  </p>
}
