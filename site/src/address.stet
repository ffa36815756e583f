// Each crossing has an address, such as ?train=mail&no=3.
import router
import ./story/crossing { Number, Service, Ticket }

pub fn link(ticket: Ticket) -> Href { "?train={ticket.service.name}&no={ticket.number}" }

pub fn current_ticket() -> Ticket? {
  service = try Service.from_name(try router.query("train"))
  digits = try router.query("no")
  Ticket { service, number: try Number.of(try digits.to_int()) }
}
