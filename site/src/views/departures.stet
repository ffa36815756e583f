// The dialog in which to choose a crossing.
import icons { Icon }
import widgets/dialog
import ../address
import ../game
import ../story/crossing { Service, Ticket }

pub view Departures(on.close) {
  <dialog.Dialog class="departures paper light" aria-label="Departures" on.close={on.close()}>
    <header>
      <h2>"Departures"</h2>
      <button class="icon ghost" aria-label="Close" on.click={on.close()}>
        <Icon name={icons.x}/>
      </button>
    </header>
    for service in Service.all {
      <ServiceTickets service={service} on.choose={on.close()}/>
    }
    <p>
      "✓ is solved, and ★ is solved unaided. To give a friend your puzzle, send them its address."
    </p>
  </dialog.Dialog>
}

view ServiceTickets(service: Service, on.choose) {
  train = service.train

  <section>
    <h3>"{service.title} " <em>{service.grade}</em></h3>
    <p>"{train.passengers} passengers, {train.bunks().size} bunks, {train.legs} legs"</p>
    <div class="tickets">
      for ticket in game.book.departures(service) key ticket.number {
        <TicketLink ticket={ticket} on.click={on.choose()}/>
      }
    </div>
  </section>
}

view TicketLink(ticket: Ticket, ...a) {
  live progress = game.book.entry(ticket).progress()

  <a
    class="ticket {@progress.name}"
    class.long={ticket.number >= 100}
    href={address.link(ticket)}
    aria-label="{ticket.title()}, {@progress.label}"
    aria-current={if ticket == game.ticket { "page" }}
    ...
  >
    "{ticket.number}"
    if @progress == :solved { "✓" } else if @progress == :unaided { "★" }
  </a>
}
