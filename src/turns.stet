// Changes of money take turns. Every route that makes one is added here.
import error
import type_parts
import server/db { Tx }
import server/http { Input }
import server/marks
import server/repeats
import server/row_ids
import server/slots
import server/verbs
import ./access { Bookkeeper, Finance }

// A change may read or write every line of an invoice or a publisher. Its time includes its wait.
const limits = http.Options { max_body: 20 << 20, cpu: 5s, time_limit: 10m }

// One change has the books, and the next is ready for them. The rest wait without a connection to
// the database, or they would soon have them all.
const connections = 2

// Like `router.change`, for a handler that takes a Bookkeeper.
pub fn change<A: record of Input, O: Owned + row_ids.Searchable + verbs.Outcome of db.Recorded>(
  edit router: access.Router,
  route: Route<A>,
  handler: pure fn(Bookkeeper, edit Tx, ..A) -> O fails error.Error allowing marks.InTx,
  key: repeats.Use = :optional,
) {
  from handler

  router.with(limits, group => group.writes(route.planned, call => {
    sent_key = repeats.key_sent(call, key)
    slots.run_when_free("books", () => connections, forever, () => {
      verbs.change_once<access.Router, Finance, A, O>(call, sent_key, key, (staff, tx) => {
        keeper = access.take_books(staff, edit tx)
        handler(keeper, edit tx, ..call.inputs<A>())
      })
    }) else fail error.unavailable("The books are busy.")
  }))
}

// A method and a path, which is checked against the handler's inputs when the program is built.
pub type Route<A> { planned: read http.Planned<http.Writes, Finance> }

pub Route<A: record of Input> is FromLiteral<()> {
  fn plan(pieces: [Str], _known: [type_parts.Nothing?]) -> http.Planned<http.Writes, Finance>
      fails type_parts.Refused {
    http.plan<http.Writes, access.Identity, Finance>(pieces[0], [], http.taken_by<A>)
  }

  fn fill(plan: http.Planned<http.Writes, Finance>, .._holes: ()) -> Route<A> {
    Route { planned: plan }
  }
}
