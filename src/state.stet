// The stored data, and the rules that every change to it has to pass.
import codec
import json { Json }
import server/private_rows { Private }
import server/saved_state { Tx }
import server/store
import ./award { Award, Job }
import ./bid { Bid, max_parties }
import ./outcome { OpenedBid, Outcome, Party }
import ./target
import ./terms { Cents, Deadline, Name, Percent, Terms }

pub const admin_role = 1

// A firm's number in the official register of companies. It has just one spelling, so that a firm
// can't be recorded twice.
pub type Registration = Text
  where 1 <= it.size <= 40 and it.bytes.all(c => c is 'A'..='Z' | '0'..='9'),
    "must be 1 to 40 capital letters and digits"

// One account's record in the register, which the administrator has verified. All of it is public.
//
// A business can have several accounts, since it replaces one that it loses, and they all show its
// registration. So the code names the two apart. A `Firm` or a field called `firm` always stands
// for one account, as it does in the API, and what goes by the whole business says `registration`.
pub data Firm {
  name: Name,
  registration: Registration,
  experience: Cents,  // the value of the work that it has completed
  capacity: Cents,    // the value of the work that it can take on
  is_retired: Bool = false,
}

pub Firm is Json { is_retired as "retired" }

// A retired account goes on showing its registration, but no longer holds it.
pub data FirmIndexes {
  unretired_by_registration: store.Index<Text>,  // the one account that holds it, if any
  all_by_registration: store.Index<Text>,        // every account that shows it
}

pub FirmIndexes is store.Indexes<Text, Firm> {
  fn add_keys(edit self, _id: Text, firm: Firm) {
    if not firm.is_retired { @unretired_by_registration.add_unique(firm.registration) }
    @all_by_registration.add(firm.registration)
  }
}

// A registration that an account has given up, and that no other may have yet.
pub data Reservation {
  firm: Text,
  until: Moment,         // the latest closing time at that point, which may have been put off since
  last_tender: Int = 0,  // the number of the last tender that had been published
}

// Says whether the tender had been published when the registration was given up. If both are from
// before tenders were numbered, then only the times can rule that out.
pub fn Reservation.waits_for(self, tender: Tender) -> Bool {
  tender.number <= @last_tender and tender.original_closes_at() <= @until
}

pub data Tender {
  terms: Terms,
  is_closed: Bool = false,
  put_off_from: Deadline? = none,  // the closing time that it was published with, if that has moved
  number: Int = 0,  // from 1, in order of publishing, or 0 if it's from before they were numbered
  next_turn: Moment? = none,  // when it comes up for closing again, if it came up out of turn
}

pub fn Tender.original_closes_at(self) -> Deadline { @put_off_from else @terms.closes_at }

// The time alone isn't enough, since the clock could be set back after the prices are published.
pub fn Tender.takes_bids(self, now: Moment) -> Bool { not @is_closed and now < @terms.closes_at }

pub data TenderIndexes {
  closes_at: store.Index<Moment>,
  due: store.Due,
  in_line: store.Index<(Moment, Text)>,  // the order in which they have to close
  put_off_to: store.Index<Moment>,
}

pub TenderIndexes is store.Indexes<Text, Tender> {
  fn add_keys(edit self, id: Text, tender: Tender) {
    @closes_at.add(tender.terms.closes_at)
    if tender.put_off_from is not none { @put_off_to.add(tender.terms.closes_at) }
    if not tender.is_closed {
      @due.add(max(tender.terms.closes_at, tender.next_turn else tender.terms.closes_at))
      @in_line.add((tender.terms.closes_at, id))
    }
  }
}

// The tender's id, and then the bid's or the account's.
pub type InTender = (Text, Text)

// An account may lead one bid alone and one in a partnership, and be named in any number of others.
pub data BidIndexes {
  alone: store.Index<InTender>,
  leading: store.Index<InTender>,
  named: store.Index<InTender>,
}

pub BidIndexes is store.Indexes<InTender, Private<Bid>> {
  fn add_keys(edit self, key: InTender, stored: Private<Bid>) {
    (tender, lead) = (key.0, stored.owner)
    stakes = stored.read_for_index(@named).stakes
    if stakes.size == 1 {
      @alone.add_unique((tender, lead))
    } else {
      @leading.add_unique((tender, lead))
    }

    for stake in stakes { @named.add((tender, stake.firm)) }
  }
}

// The jobs that are held under each registration, and how much of its capacity they take.
pub data AwardIndexes { held: store.Index<Text> }

pub AwardIndexes is store.Indexes<Text, Award> {
  fn add_keys(edit self, _tender: Text, award: Award) {
    job = award.job() else return
    for commitment in job.commitments {
      @held.add_amount(commitment.registration, commitment.cents)
    }
  }
}

pub type State {
  // By the tender's id. A tender that closed before awards were kept has none.
  pub awards: store.Table<Text, Award, store.InMemory, AwardIndexes> = store.Table(),

  // A bid's owner is the account that sealed it. access.stet says who may look inside.
  pub bids: store.Table<InTender, Private<Bid>, store.InMemory, BidIndexes> = store.Table(),
  pub firms: store.Table<Text, Firm, store.InMemory, FirmIndexes> = store.Table(),
  pub outcomes: store.Table<Text, Outcome> = store.Table(),          // by the tender's id
  pub reservations: store.Table<Text, Reservation> = store.Table(),  // by the registration
  pub tenders: store.Table<Text, Tender, store.InMemory, TenderIndexes> = store.Table(),
}

pub State is store.Tables

pub const database = saved_state.Database<State>.new()

// `tx.new_id()` begins with a counter, which would show how busy the bidders have been.
pub fn new_id() -> Text { codec.hex(Random.bytes(16)) }

pub fn State.is_retired(self, account: Str) -> Bool { @firms.get(account)?.is_retired == true }

pub fn State.committed(self, registration: Str) -> Size {
  @awards.sum_by(it => it.held, registration)
}

spec fn Firm.holds(self, registration: Str) -> Bool {
  not @is_retired and @registration == registration
}

// Says that this is the record's own capacity, unless it's retired and another account holds its
// registration. Then it's that account's.
spec fn State.is_capacity_of(self, firm: Firm, capacity: Int) -> Bool {
  is_held = any id: Text {
    @firms.row(id) is some(other) and other.holds(firm.registration)
  }

  if not firm.is_retired or not is_held { return capacity == firm.capacity }
  any id: Text {
    @firms.row(id) is some(other) and other.holds(firm.registration) and other.capacity == capacity
  }
}

// This doesn't use `find`, which can panic, so that closing can be proved not to.
fn State.capacity_of(self, firm: Firm) -> Cents {
  claim @is_capacity_of(firm, result)

  if not firm.is_retired { return firm.capacity }
  holders = @firms.all_with_key(it => it.unretired_by_registration, firm.registration).values()
  holders.first()?.capacity else firm.capacity
}

// Says that the party has its own account's name, registration and experience, and the capacity
// that counts for it, which may be its replacement's.
spec fn State.matches_register(self, party: Party) -> Bool {
  @firms.row(party.firm) is some(firm)
    and (party.name, party.registration, party.experience)
      == (firm.name, firm.registration, firm.experience)
    and @is_capacity_of(firm, party.capacity)
}

// Says that the party matches the register, and has what's committed under its registration now.
// The rules can't use this, since a proof there doesn't know that the index has been built.
pub spec fn State.is_current(self, party: Party) -> Bool {
  @matches_register(party) and party.committed == @committed(party.registration)
}

pub fn State.party(self, id: Str, share: Percent) -> Party {
  claim (result.firm, result.share) == (id, share) and @is_current(result)

  firm = @firms.get(id) else panic("a firm is never removed from the register")
  Party {
    firm: id,
    name: firm.name,
    share,
    experience: firm.experience,
    capacity: @capacity_of(firm),
    committed: @committed(firm.registration),
    registration: firm.registration,
  }
}

// Says that the job, with those that are held already, takes no registration past its capacity.
pub spec fn State.has_room_for(self, job: Job) -> Bool {
  opaque

  every commitment in job.commitments {
    @firms.row(commitment.firm) is some(firm)
      and commitment.registration == firm.registration
      and any capacity: Int {
        @is_capacity_of(firm, capacity)
          and @committed(firm.registration)
              + job.commitments.sum(each => if each.registration == firm.registration {
                each.cents
              } else {
                0
              })
            <= capacity
      }
  }
}

// Says that no tender that's still open comes before this one, by closing time and then by id.
pub spec fn State.is_first_in_line(self, id: Str) -> Bool {
  opaque

  @tenders.row(id) is some(first) and not first.is_closed and every other: Text {
    if @tenders.row(other) is some(tender) and not tender.is_closed {
      first.terms.closes_at < tender.terms.closes_at
        or (first.terms.closes_at == tender.terms.closes_at and id <= other)
    }
  }
}

pub fn State.next_to_close(self) -> Text? {
  claim every id: Text { (result == some(id)) == @is_first_in_line(id) }

  @tenders.all_by(it => it.in_line).limit(1).keys().first()
}

// This is only for the rules. main.stet's claim stops a route from calling it.
fn contents(stored: Private<Bid>) -> read Bid {
  stored.read(private_rows.read_as(stored.owner)) else panic("it's read as its owner")
}

// Says that the bid's firms are all in the register, and that there aren't too many.
pub spec fn State.can_open(self, bid: Bid) -> Bool {
  bid.stakes.size <= max_parties
    and every stake in bid.stakes { @firms.row(stake.firm) is not none }
}

// What closing relies on. Every change is proved to keep it true, but nothing tests it at run time.
pub spec fn State.is_valid(self) -> Bool {
  (every key: InTender {
    if @bids.row(key) is some(stored) { @can_open(contents(stored)) }
  })
    and every id: Text {
      (@outcomes.row(id) is none and @awards.row(id) is none) or @tenders.row(id)?.is_closed == true
    }
}

pub proof fn new_state_is_valid() { claim State {}.is_valid() }

pub spec fn State.bid(self, tender: Str, id: Str) -> Bid? { contents(try @bids.row((tender, id))) }

// The bid that's stored under this id, if all of its firms have agreed to it.
pub spec fn State.agreed_bid(self, tender: Str, id: Str) -> Bid? {
  bid = try @bid(tender, id)
  if every stake in bid.stakes { stake.has_agreed } { bid } else { none }
}

// Says that `opened` is this bid just as it was sealed, and that its parties match the register.
pub spec fn State.is_true_copy(self, opened: OpenedBid, bid: Bid) -> Bool {
  (opened.amount, opened.picks, opened.sealed_at) == (bid.amount, bid.picks, bid.sealed_at)
    and opened.parties.size == bid.stakes.size
    and every at, party in opened.parties {
      (party.firm, party.share) == (bid.stakes[at].firm, bid.stakes[at].share)
        and @matches_register(party)
    }
}

// Says that these are true copies of the tender's agreed bids, with none left out, added or
// repeated.
pub spec fn State.are_bids_on(self, tender: Str, opened: [OpenedBid]) -> Bool {
  (every each in opened {
    @agreed_bid(tender, each.id) is some(bid) and @is_true_copy(each, bid)
  })
    and (every id: Text {
      @agreed_bid(tender, id) is none or any each in opened { each.id == id }
    })
    and opened.all_distinct(each => each.id)
}

// Says that the outcome was decided on this tender's own terms and bids.
pub spec fn State.leads_to(self, id: Str, outcome: Outcome) -> Bool {
  opaque

  @tenders.row(id) is some(tender)
    and target.are_within_spread(outcome.prices, tender.terms)
    and outcome.follows_from(tender.terms)
    and @are_bids_on(id, outcome.bids.map(row => row.bid))
}

fn State.has_current_registrations(self, award: Award) -> Bool {
  job = award.job() else return true
  job.commitments.all(each => @firms.get(each.firm)?.registration == some(each.registration))
}

// An account may propose a bid, add its own agreement to one, or withdraw one that names it.
fn is_own_doing(was: Bid?, now: Bid?, account: Str) -> Bool {
  is_named = (was else now)?.stakes.any(stake => stake.firm == account) == true
  match (was, now) {
    (none, some(bid)) =>
      bid.stakes.all(stake => stake.has_agreed == (stake.firm == account)) and is_named
    (some(bid), some(agreed)) => agreed == bid.agreed_by(account)
    (some(_), none) => is_named
    (none, none) => true
  }
}

pub State is saved_state.Stored {
  keeps_members = true

  fn rules(before: State, after: State, edit tx: Tx) {
    // A new table won't compile until it's listed here.
    State { awards, bids, firms, outcomes, reservations, tenders } = after

    recorded_by_admin = firms.all_changes(before.firms, (_, _, _) => tx.role >= admin_role)
      and reservations.all_changes(before.reservations, (_, _, _) => tx.role >= admin_role)
    kept_recorded_by_admin =
      tx.keeps_rule("only the administrator records a firm", recorded_by_admin)
    proved require kept_recorded_by_admin

    firms_stay = firms.all_changes(before.firms, (_, _, now) => now is not none)
    kept_firms_stay = tx.keeps_rule("a firm stays in the register", firms_stay)
    proved require kept_firms_stay

    retired_for_good = firms.all_changes(before.firms, (_, was, now) => match (was, now) {
      (some(earlier), some(later)) if earlier.is_retired => {
        corrected = Firm { ..earlier, registration: later.registration }
        later == corrected
      }
      else => true
    })

    kept_retired_for_good =
      tx.keeps_rule("a retired record changes only in its registration", retired_for_good)
    proved require kept_retired_for_good

    published_by_admin = tenders.all_changes(before.tenders, (_, was, _) => {
      was is not none or tx.role >= admin_role
    })

    kept_published_by_admin =
      tx.keeps_rule("only the administrator publishes a tender", published_by_admin)
    proved require kept_published_by_admin

    terms_fixed = tenders.all_changes(before.tenders, (_, was, now) => match (was, now) {
      (some(earlier), some(later)) => {
        moved = Terms { ..earlier.terms, closes_at: later.terms.closes_at }
        later.terms == moved
      }
      (some(_), none) => false
      (none, _) => true
    })

    kept_terms_fixed = tx.keeps_rule("a published tender keeps its other terms", terms_fixed)
    proved require kept_terms_fixed

    // This doesn't call `takes_bids`, so that a slip there can't change the rule too.
    only_put_off = tenders.all_changes(before.tenders, (_, was, now) => match (was, now) {
      (some(earlier), some(later)) if later.terms.closes_at != earlier.terms.closes_at => {
        is_open = not earlier.is_closed and tx.now < earlier.terms.closes_at
        tx.role >= admin_role and is_open and later.terms.closes_at > earlier.terms.closes_at
      }
      else => true
    })

    kept_only_put_off =
      tx.keeps_rule("a deadline moves only later, by the administrator, while open", only_put_off)
    proved require kept_only_put_off

    // A deadline from before this rule stands. This doesn't use the routes' limit, so that a slip
    // there can't change the rule too.
    not_too_far = tenders.all_changes(before.tenders, (_, was, now) => {
      closes_at = now?.terms.closes_at else return true
      was?.terms.closes_at == some(closes_at) or closes_at - tx.now <= 24h * 366
    })

    kept_not_too_far = tx.keeps_rule("a new deadline is at most 366 days away", not_too_far)
    proved require kept_not_too_far

    original_kept = tenders.all_changes(before.tenders, (_, was, now) => {
      now?.original_closes_at() == (was?.original_closes_at() else now?.terms.closes_at)
    })

    kept_original_kept = tx.keeps_rule("a tender keeps its original closing time", original_kept)
    proved require kept_original_kept

    saved_at_closing = outcomes.all_changes(before.outcomes, (id, was, _) => {
      was is none
        and tenders.get(id) is some(tender)
        and tender.is_closed
        and tx.now >= tender.terms.closes_at
    })

    kept_saved_at_closing =
      tx.keeps_rule("an outcome is saved once, when its tender closes", saved_at_closing)
    proved require kept_saved_at_closing

    closed_for_good = tenders.all_changes(before.tenders, (id, was, now) => {
      if now?.is_closed == true { outcomes.has(id) } else { was?.is_closed != true }
    })

    kept_closed_for_good =
      tx.keeps_rule("a tender closes with an outcome, and for good", closed_for_good)
    proved require kept_closed_for_good

    closed_in_order =
      outcomes.all_changes(before.outcomes, (id, _, _) => before.next_to_close() == some(id))
    kept_closed_in_order = tx.keeps_rule("tenders close in order", closed_in_order)
    proved require kept_closed_in_order

    // Without its award, a tender would read as one from before they were kept.
    awarded_at_closing = outcomes.all_changes(before.outcomes, (id, _, _) => awards.has(id))
      and awards.all_changes(before.awards, (id, was, now) => {
        now is not none and (was is not none or (outcomes.has(id) and not before.outcomes.has(id)))
      })

    kept_awarded_at_closing =
      tx.keeps_rule("an award begins when its tender closes, and stays", awarded_at_closing)
    proved require kept_awarded_at_closing

    changed_by_admin =
      awards.all_changes(before.awards, (_, was, _) => was is none or tx.role >= admin_role)
    kept_changed_by_admin =
      tx.keeps_rule("only the administrator changes an award", changed_by_admin)
    proved require kept_changed_by_admin

    history_grows = awards.all_changes(before.awards, (_, was, now) => match (was, now) {
      (some(earlier), some(later)) =>
        later.history.first_items(earlier.history.size) == earlier.history
      else => true
    })

    kept_history_grows = tx.keeps_rule("an award's history only grows", history_grows)
    proved require kept_history_grows

    ended_for_good = awards.all_old_rows(before.awards, award => award.standing is :held(_))
    kept_ended_for_good =
      tx.keeps_rule("an award that's completed or unawarded never changes", ended_for_good)
    proved require kept_ended_for_good

    registered = awards.all_changes(before.awards, (_, _, now) => {
      if now is some(award) { after.has_current_registrations(award) } else { true }
    })
      and firms.all_changes(before.firms, (_, was, now) => match (was, now) {
        (some(earlier), some(firm)) if earlier.registration != firm.registration => awards
          .all_with_key(it => it.held, earlier.registration)
          .all(row => after.has_current_registrations(row.value()))
        else => true
      })

    tx.guard_rule("a job counts under its firms' registrations", registered)

    // A job that stays with its bid isn't tested, since its firms' records may be corrected.
    within_capacity = awards.all_changes(before.awards, (_, was, now) => {
      job = now?.job() else return true
      was?.job()?.bid == some(job.bid) or job.commitments.all(each => {
        firm = firms.get(each.firm) else return false
        holder = firms.find(it => it.unretired_by_registration, firm.registration)?.1 else firm
        after.committed(firm.registration) <= holder.capacity
      })
    })

    tx.guard_rule("no firm is given a job past its capacity", within_capacity)

    // This doesn't call `takes_bids`, so that a slip there can't change the rule too.
    in_time = bids.all_changes(before.bids, ((id, _), _, _) => {
      before.tenders.get(id) is some(tender)
        and not tender.is_closed
        and tx.now < tender.terms.closes_at
    })

    kept_in_time = tx.keeps_rule("bids change only while their tender is open", in_time)
    proved require kept_in_time

    stamped = bids.all_changes(before.bids, (_, was, now) => match (was, now) {
      (none, some(sealed)) => contents(sealed).sealed_at == tx.now
      (some(sealed), some(edited)) => contents(edited).sealed_at == contents(sealed).sealed_at
      (_, none) => true
    })

    kept_stamped = tx.keeps_rule("a bid has the time when it was made", stamped)
    proved require kept_stamped

    // These two look only at new bids, since the next rule lets no edit change a firm or a share.
    only_recorded = bids.all_changes(before.bids, (_, was, now) => match (was, now) {
      (none, some(sealed)) => contents(sealed).stakes.all(stake => firms.has(stake.firm))
      else => true
    })

    kept_only_recorded = tx.keeps_rule("a bid names only recorded firms", only_recorded)
    proved require kept_only_recorded

    shared_out = bids.all_changes(before.bids, (_, was, now) => match (was, now) {
      (none, some(sealed)) => contents(sealed).is_shared_out()
      else => true
    })

    kept_shared_out = tx.keeps_rule("a bid's firms differ, and share 100% of it", shared_out)
    proved require kept_shared_out

    // A stake that was there already stands, so other partners can still agree to the bid.
    retired_stay_out = bids.all_changes(before.bids, (_, was, now) => match (was, now) {
      (none, some(sealed)) =>
        contents(sealed).stakes.all(stake => firms.get(stake.firm)?.is_retired != true)
      (some(sealed), some(edited)) => contents(edited).stakes.all(stake => {
        firms.get(stake.firm)?.is_retired != true or contents(sealed).stakes.has(stake)
      })
      (_, none) => true
    })

    kept_retired_stay_out =
      tx.keeps_rule("a retired firm is in no new bid, and agrees to none", retired_stay_out)
    proved require kept_retired_stay_out

    own_doing = bids.all_changes(before.bids, (_, was, now) => {
      owner = was?.owner else tx.user_id
      reader = private_rows.read_as(owner)
      (now is none or now?.owner == owner)
        and is_own_doing(was?.read(reader), now?.read(reader), tx.user_id)
    })

    kept_own_doing = tx.keeps_rule("a firm acts only for itself", own_doing)
    proved require kept_own_doing

    // These are proved but never run, since they read far more rows than a change edits.
    if not tx.skips_proof {
      proved require if before.is_valid() { after.is_valid() }
      proved require every id: Text {
        if before.outcomes.row(id) is none and outcomes.row(id) is some(outcome) {
          before.leads_to(id, outcome)
        }
      }
    }
  }
}
