// The routes for publishing and reading tenders.
import error
import format
import json { Json }
import server/http { Created, Reply, Request, Response, Staff }
import server/verbs { Verbs }
import ./state { database, new_id, Tender }
import ./terms { Terms }

pub fn add_routes(edit router: http.Router<Text>) { router.write("POST /tenders", publish) }

data TenderView is Json { id: Text, terms: format.Flat<Terms> }

fn publish(admin: Staff<Text>, request: Request, asked: Terms) -> Response {
  // A change's time is in whole milliseconds, so a finer deadline couldn't be kept exactly.
  terms = Terms { ..asked, closes_at: Moment.from_ms(asked.closes_at.ms()) }
  database.write(request, admin, (state, tx) => {
    error.check(tx.now < terms.closes_at, "closes_at must be in the future", code: "in_the_past")
    id = new_id()
    state.tenders.insert(id, Tender { terms })
    Created(TenderView { id, terms: format.Flat(terms) }).respond()
  })
}
