import widgets/shortcuts
import widgets/tooltips
import ./views/toolbar { Toolbar }
import ./views/passengers { Passengers }
import ./views/timetable { Timetable }

view Page() {
  var listener = shortcuts.Listener()

  <div
    class="page dark"
    on.keydown={
      if @listener.press(event, toolbar.commands) is some(tool) { toolbar.use_tool(tool) }
    }
  >
    <header>
      <hgroup>
        <h1>"Who Had Which Bunk"</h1>
        <p>"The berth list is lost. Draw it again from what the passengers remember."</p>
      </hgroup>
    </header>
    <main>
      <div class="desk">
        <section class="berth-list paper light" aria-label="Berth list">
          <Timetable/>
          <Toolbar/>
        </section>
      </div>
      <div class="evidence"><Passengers/></div>
    </main>
    <tooltips.Tooltips/>
  </div>
}
