// Who Had Which Bunk: the frame of the page.
import icons { Icon }
import router
import widgets/dialog
import widgets/toasts
import widgets/tooltips
import ./address
import ./game
import ./guiding
import ./keys
import ./layout { Layout }
import ./pen
import ./views/departures { Departures }
import ./views/grid { Grid }
import ./views/guidance_card { GuidanceCard }
import ./views/how_to_play { HowToPlay }
import ./views/notes { Notes }
import ./views/passengers { Passengers }
import ./views/preview { Preview }
import ./views/solution { SolutionButton }
import ./views/status { Status }
import ./views/timetable { Timetable }
import ./views/toolbar { Toolbar }

task follow_address {
  restart on router.url

  if address.current_ticket() is some(ticket) {
    if ticket != game.ticket {
      pen.reset()
      layout.reset()
      guiding.dismiss()
    }

    game.open(ticket)
  } else {
    router.replace(address.link(game.ticket))
  }
}

view Page() {
  <div class="page dark" on.keydown={keys.press(event)}>
    <Masthead/>
    <Workspace key={game.ticket.title()}/>
    <dialog.ConfirmDialog/>
    <toasts.ToastList class="messages"/>
    <tooltips.Tooltips/>
  </div>
}

view Masthead() {
  var is_choosing = false
  var is_reading_rules = false

  <header>
    <hgroup>
      <h1>"Who Had Which Bunk"</h1>
      <p>"The berth list is lost. Draw it again from what the passengers remember."</p>
    </hgroup>
    <nav>
      <button aria-haspopup="dialog" on.click={@is_choosing = true}>
        <Icon name={icons.ticket}/>{game.ticket.title()}<Icon name={icons.chevron_down}/>
      </button>
      <SolutionButton key={game.ticket.title()}/>
      <button
        class="icon"
        aria-label="How to play"
        data-tip="How to play"
        on.click={@is_reading_rules = true}
      >
        <Icon name={icons.circle_question_mark}/>
      </button>
    </nav>
  </header>
  if @is_reading_rules { <HowToPlay on.close={@is_reading_rules = false}/> }
  if @is_choosing { <Departures on.close={@is_choosing = false}/> }
}

view Workspace() {
  <Layout>
    view picture() { <Preview/> }
    view grid_and_tools() {
      <Timetable><Grid/></Timetable>
      <Toolbar/>
    }
    view sidebar() {
      if guiding.offered is some(offered) { <GuidanceCard offered={offered}/> } else { <Status/> }
      <Notes/>
      <Passengers/>
    }
  </Layout>
}
