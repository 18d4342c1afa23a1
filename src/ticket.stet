// The secret that gets a player back into their seat.
import codec

// The code is private, so a ticket can't be put in a message or a log without calling `expose`.
pub type Ticket { code: Text }

pub fn Ticket.random() -> Ticket { Ticket { code: codec.hex(Random.bytes(16)) } }

pub fn Ticket.typed(code: Str) -> Ticket { Ticket { code } }

pub fn Ticket.expose(self) -> Str { @code }
