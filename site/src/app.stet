import ./views/passengers { Passengers }
import ./views/timetable { Timetable }

view Page() {
  <div class="page dark">
    <header>
      <hgroup>
        <h1>"Who Had Which Bunk"</h1>
        <p>"The berth list is lost. Draw it again from what the passengers remember."</p>
      </hgroup>
    </header>
    <main>
      <div class="desk">
        <section class="berth-list paper light" aria-label="Berth list">
          <Timetable/>
        </section>
      </div>
      <div class="evidence"><Passengers/></div>
    </main>
  </div>
}
