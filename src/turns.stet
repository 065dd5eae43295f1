// A publisher's requests take turns, so that they can't fill the database's connections, which
// everyone shares. One that's waiting holds none. Refusing it at once would be worse, since it may
// be sent again at once, and each try has its token looked up.
import error
import server/http { Arrived, Order, OrderSteps }
import server/slots
import ./access { Identity }

// A large publisher's balance can keep three of the database's cores busy.
const max_running = 1

// This leaves a request some of its 30 s to run in.
const max_wait = 20s

// Every route is run from here, so a new one needs nothing of its own.
pub data PublishersTakeTurns {}

pub PublishersTakeTurns is Order<Identity> {
  fn answer(self, edit arrived: Arrived<Identity>, steps: OrderSteps<Identity>) -> http.Response {
    usual = http.UsualOrder {}

    // If the caller couldn't be looked up, the usual order refuses them in its own time.
    caller = arrived.caller() catch _ { none }
    publisher = caller?.as_publisher() else return usual.answer(edit arrived, steps)
    slots.run_when_free("publisher {publisher}", () => max_running, max_wait, () => {
      usual.answer(edit arrived, steps)
    }) else fail error.new(429, "This waited too long for your other requests. Send fewer at once.")
  }
}
