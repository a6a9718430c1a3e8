// What becomes of a job once its tender has closed.
import ./award { OpenedBid, Outcome, Party, Verdict, examine_firms }
import ./terms { Cents, Terms }

// What one account has tied up in a job. It counts under the registration that the account shows
// now, so that all of a firm's accounts have one total.
pub data Commitment { firm: Text, registration: Text, cents: Cents }

pub data Job { bid: Text, commitments: List<Commitment> }

fn job_for(bid: OpenedBid, terms: Terms) -> Job {
  commitments = bid.parties.map(party => Commitment {
    firm: party.firm,
    registration: party.registration,
    cents: party.commitment(terms),
  })

  Job { bid: bid.id, commitments }
}

pub fn Job.committed_by(self, registration: Str) -> Int {
  @commitments.filter(each => each.registration == registration).sum(each => each.cents)
}

pub type Standing = held(Job) | completed(bid: Text) | unawarded

pub type Reason = Text
  where not it.is_blank() and it.size <= 2_000, "must be 1 to 2,000 bytes, and not blank"

pub type Event = completed | forfeited(Reason) | examined(Verdict, List<Party>)

pub data Entry { at: Moment, bid: Text, event: Event }

// The history has what has happened since closing, oldest first.
pub data Award { standing: Standing, history: List<Entry> = [] }

pub fn Award.new(outcome: Outcome, terms: Terms) -> Award {
  winner = outcome.winner() else return Award { standing: :unawarded }
  Award { standing: :held(job_for(winner, terms)) }
}

pub fn Award.job(self) -> read Job? {
  if @standing is :held(job) { job } else { none }
}

// The bids that the job could still pass to, in the result's order.
pub fn Award.waiting(self, outcome: Outcome) -> List<OpenedBid> {
  examined = Set.of(@history.map(entry => entry.bid))
  outcome.bids
    .filter(row => row.verdict is :not_examined and not examined.has(row.bid.id))
    .map(row => row.bid)
}

// Examines these bids in turn, until one qualifies and takes the job.
pub fn Award.pass_on(edit self, bids: [OpenedBid], terms: Terms, now: Moment) {
  for bid in bids {
    verdict = examine_firms(bid.parties, terms)
    @history.push(Entry { at: now, bid: bid.id, event: :examined(verdict, bid.parties) })
    if verdict is :won {
      @standing = :held(job_for(bid, terms))
      return
    }
  }
}

pub fn Award.correct_registration(edit self, firm: Str, registration: Str) {
  if edit @standing is :held(job) {
    for edit commitment in job.commitments {
      if commitment.firm == firm { commitment.registration = registration }
    }
  }
}
