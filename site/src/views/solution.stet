// The ways to the film: by solving the puzzle, or by giving up.
import icons { Icon }
import widgets/dialog
import ../address
import ../game
import ./film { Film }

// Draw this with the ticket as its key, so that it starts over for each crossing.
pub view SolutionButton() {
  var is_open = false
  var was_solved = game.is_solved

  task celebrate {
    restart on game.is_solved

    is_news = game.is_solved and not @was_solved
    @was_solved = game.is_solved
    if is_news {
      // The player gets a moment to see their last bar land.
      await sleep(700ms)
      @is_open = true
    }
  }

  action open() {
    skip if running

    asked_about = game.ticket
    if not game.is_solved and not await wants_spoiler() { return }
    if game.ticket != asked_about { return }
    game.record_help()
    @is_open = true
  }

  <button on.click={open()}><Icon name={icons.clapperboard}/>"Solution"</button>
  if @is_open { <Cinema on.close={@is_open = false}/> }
}

fn wants_spoiler() -> Bool {
  await dialog.confirm(
    "Give the answer away?",
    detail: "The film shows where everyone slept, so it counts as help. Your own bars stay as they are.",
    accept: "Show me",
    decline: "Keep thinking",
  )
}

view Cinema(on.close) {
  <dialog.Dialog
    id="cinema"
    class="cinema paper light"
    aria-label="The solution"
    on.close={on.close()}
  >
    <header>
      <h2>
        if game.is_solved { "Solved! Here’s how the night went" } else { "How the night went" }
      </h2>
      <NextCrossing/>
      <button class="icon ghost" aria-label="Close" on.click={on.close()}>
        <Icon name={icons.x}/>
      </button>
    </header>
    <Film/>
  </dialog.Dialog>
}

pub view NextCrossing() {
  ticket = game.book.next_unsolved(game.ticket.service, game.ticket.number) else return

  <a class="button primary" href={address.link(ticket)}>"Next crossing"</a>
}
