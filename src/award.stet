// The award: what becomes of a job once its tender has closed. awards.stet has its routes.
import ./outcome { JudgedBid, OpenedBid, Outcome, Party, Verdict, examine_parties, is_fair }
import ./terms { Cents, Terms }

// What one account has tied up in a job. It counts under the registration that the account shows
// now, so that each registration has one total.
pub data Commitment { firm: Text, registration: Text, cents: Cents }

pub data Job { bid: Text, commitments: List<Commitment> }

// Says that each of these parties, and no other, has committed its share, rounded up to a cent.
pub spec fn Job.is_for(self, bid: Str, parties: [Party], terms: Terms) -> Bool {
  @bid == bid and @commitments.size == parties.size and every at, party in parties {
    (@commitments[at].firm, @commitments[at].registration) == (party.firm, party.registration)
      and 0 <= 100 * @commitments[at].cents - party.share * terms.min_capacity < 100
  }
}

fn job_for(bid: OpenedBid, terms: Terms) -> Job {
  claim result.is_for(bid.id, bid.parties, terms)

  commitments = bid.parties.map(party => Commitment {
    firm: party.firm,
    registration: party.registration,
    cents: party.commitment(terms),
  })

  Job { bid: bid.id, commitments }
}

pub fn Job.committed_by(self, registration: Str) -> Int {
  @commitments.filter(each => each.registration == registration).sum(each => each.cents)
}

pub type Standing = held(Job) | completed(bid: Text) | unawarded

pub type Reason = Text
  where not it.is_blank() and it.size <= 2_000, "must be 1 to 2,000 bytes, and not blank"

pub type Event = completed | forfeited(Reason) | examined(Verdict, List<Party>)

pub data Entry { at: Moment, bid: Text, event: Event }

// The history has what has happened since closing, oldest first.
pub data Award { standing: Standing, history: List<Entry> = [] }

// Says that the result's winner holds the job, or else nobody does, and that nothing has happened
// yet.
pub spec fn Award.starts_from(self, outcome: Outcome, terms: Terms) -> Bool {
  @history.size == 0 and match @standing {
    :held(job) => any row in outcome.bids {
      row.verdict == :won and job.is_for(row.bid.id, row.bid.parties, terms)
    }
    :unawarded => every row in outcome.bids { row.verdict != :won }
    :completed(_) => false
  }
}

pub fn Award.new(outcome: Outcome, terms: Terms) -> Award {
  claim result.starts_from(outcome, terms)

  winner = outcome.winner() else return Award { standing: :unawarded }
  Award { standing: :held(job_for(winner, terms)) }
}

pub fn Award.job(self) -> read Job? {
  if @standing is :held(job) { job } else { none }
}

pub spec fn Award.is_waiting(self, row: JudgedBid) -> Bool {
  row.verdict == :not_examined and every entry in @history { entry.bid != row.bid.id }
}

// The bids that the job could still pass to, in the result's order.
pub fn Award.waiting(self, outcome: Outcome) -> List<OpenedBid> {
  claim result == outcome.bids.filter(row => @is_waiting(row)).map(row => row.bid)

  examined = Set.of(@history.map(entry => entry.bid))
  outcome.bids
    .filter(row => row.verdict is :not_examined and not examined.has(row.bid.id))
    .map(row => row.bid)
}

// Says that the entry shows this bid's parties, and the verdict that they deserve.
spec fn Entry.examines(self, bid: OpenedBid, terms: Terms, now: Moment) -> Bool {
  (@at, @bid) == (now, bid.id)
    and @event is :examined(verdict, parties)
    and parties == bid.parties
    and is_fair(verdict, bid.parties, terms)
}

// Says that the first of these bids that qualifies holds the job, and that the history has gained
// an entry for it and for each one before it. If none qualifies, each has an entry and nobody holds
// it.
pub spec fn Award.is_passed_on(
  self,
  freed: Award,
  bids: [OpenedBid],
  terms: Terms,
  now: Moment,
) -> Bool {
  (earlier, count) = (freed.history.size, @history.size - freed.history.size)
  0 <= count <= bids.size
    and @history[..earlier] == freed.history
    and (every at in 0..count { @history[earlier + at].examines(bids[at], terms, now) })
    and match @standing {
      :held(job) => count > 0
        and job.is_for(bids[count - 1].id, bids[count - 1].parties, terms)
        and every at in 0..count { is_fair(:won, bids[at].parties, terms) == (at == count - 1) }
      :unawarded => count == bids.size
        and every bid in bids { not is_fair(:won, bid.parties, terms) }
      :completed(_) => false
    }
}

// Examines these bids in turn, until one qualifies and takes the job.
pub fn Award.pass_on(edit self, bids: [OpenedBid], terms: Terms, now: Moment) {
  proved require @standing is :unawarded
  claim @is_passed_on(old self, bids, terms, now)

  for bid in bids {
    verdict = examine_parties(bid.parties, terms)
    @history.push(Entry { at: now, bid: bid.id, event: :examined(verdict, bid.parties) })
    if verdict is :won {
      @standing = :held(job_for(bid, terms))
      return
    }
  }
}

pub fn Award.correct_registration(edit self, accounts: Set<Text>, registration: Str) {
  if edit @standing is :held(job) {
    for edit commitment in job.commitments {
      if accounts.has(commitment.firm) { commitment.registration = registration }
    }
  }
}
