// The route that lists the jobs which are held under an account's registration.
import error
import json { Json }
import server/http { Anyone, Request }
import server/verbs { Verbs }
import ./paging { WantedPage }
import ./state { database }

pub fn add_routes(edit router: http.Router<Text>) { router.read("GET /firms/:id/jobs", list) }

data JobView is Json { tender: Text, bid: Text, committed: Int }

data JobPage { jobs: List<JobView>, next: Text? }
JobPage is Json { writes_null = true }

fn list(_: Anyone, request: Request, id: Str, wanted: WantedPage) -> JobPage {
  database.read(request, state => {
    registration = error.found(state.firms.get(id)).registration
    held = state.awards.all_with_key(it => it.held, registration)
    page = held.page(wanted.from, wanted.limit, (tender, award) => {
      job = award.job() else panic("only a job that's held is in the index")
      JobView { tender, bid: job.bid, committed: job.committed_by(registration) }
    })

    JobPage { jobs: page.items, next: page.next }
  })
}
