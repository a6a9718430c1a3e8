// The stored data: its rows, indexes and tables. The parts add the capacity lookups, the
// specification of closing, and the rules that every change has to pass.
part state_capacity, state_closing, state_rules

import codec
import json { Json }
import server/private_rows { Private }
import server/saved_state { Tx }
import server/store
import ./award { Award, Job }
import ./bid { Bid, max_parties }
import ./outcome { OpenedBid, Outcome, Party }
import ./reservations { Reservation }
import ./target
import ./terms { Cents, Deadline, Name, Percent, Terms }

pub const admin_role = 1

// A firm's number in the official register of companies. It has just one spelling, so that a firm
// can't be recorded twice.
pub type Registration = Text
  where 1 <= it.size <= 40 and it.bytes.all(c => c is 'A'..='Z' | '0'..='9'),
    "must be 1 to 40 capital letters and digits"

// One account's record in the register, which the administrator has verified. All of it is public.
//
// A business can have several accounts, since it replaces one that it loses, and they all show its
// registration. So the code names the two apart. A `Firm` or a field called `firm` always stands
// for one account, as it does in the API, and what goes by the whole business says `registration`.
pub data Firm {
  name: Name,
  registration: Registration,
  experience: Cents,  // the value of the work that it has completed
  capacity: Cents,    // the value of the work that it can take on
  is_retired: Bool = false,
}

pub Firm is Json { is_retired as "retired" }

// A retired account goes on showing its registration, but no longer holds it.
pub data FirmIndexes {
  unretired_by_registration: store.Index<Text>,  // the one account that holds it, if any
  all_by_registration: store.Index<Text>,        // every account that shows it
}

pub FirmIndexes is store.Indexes<Text, Firm> {
  fn add_keys(edit self, _id: Text, firm: Firm) {
    if not firm.is_retired { @unretired_by_registration.add_unique(firm.registration) }
    @all_by_registration.add(firm.registration)
  }
}

pub data Tender {
  terms: Terms,
  is_closed: Bool = false,
  put_off_from: Deadline? = none,  // the closing time that it was published with, if that has moved
  number: Int = 0,  // from 1, in order of publishing, or 0 in old data (see reservations.stet)
  next_turn: Moment? = none,  // when it comes up for closing again, if it came up out of turn
}

pub fn Tender.original_closes_at(self) -> Deadline { @put_off_from else @terms.closes_at }

// The time alone isn't enough, since the clock could be set back after the prices are published.
pub fn Tender.takes_bids(self, now: Moment) -> Bool { not @is_closed and now < @terms.closes_at }

// When schedule.stet next gives it a turn. An old `next_turn` can be before the closing time, if
// the clock was set back and the tender was then put off.
fn Tender.comes_up_at(self) -> Moment { max(@terms.closes_at, @next_turn else @terms.closes_at) }

pub data TenderIndexes {
  closes_at: store.Index<Moment>,
  due: store.Due,                        // when each comes up, until it has closed
  in_line: store.Index<(Moment, Text)>,  // the order in which they have to close
  put_off_to: store.Index<Moment>,       // the closing times that have moved, for reservations.stet
}

pub TenderIndexes is store.Indexes<Text, Tender> {
  fn add_keys(edit self, id: Text, tender: Tender) {
    @closes_at.add(tender.terms.closes_at)
    if tender.put_off_from is not none { @put_off_to.add(tender.terms.closes_at) }
    if not tender.is_closed {
      @due.add(tender.comes_up_at())
      @in_line.add((tender.terms.closes_at, id))
    }
  }
}

// The tender's id, and then the bid's or the account's.
pub type InTender = (Text, Text)

// An account may lead one bid alone and one in a partnership, and be named in any number of others.
pub data BidIndexes {
  alone: store.Index<InTender>,
  leading: store.Index<InTender>,
  named: store.Index<InTender>,
}

pub BidIndexes is store.Indexes<InTender, Private<Bid>> {
  fn add_keys(edit self, key: InTender, stored: Private<Bid>) {
    (tender, lead) = (key.0, stored.owner)
    stakes = stored.read_for_index(@named).stakes
    if stakes.size == 1 {
      @alone.add_unique((tender, lead))
    } else {
      @leading.add_unique((tender, lead))
    }

    for stake in stakes { @named.add((tender, stake.firm)) }
  }
}

// The jobs that are held under each registration, and how much of its capacity they take.
pub data AwardIndexes { held: store.Index<Text> }

pub AwardIndexes is store.Indexes<Text, Award> {
  fn add_keys(edit self, _tender: Text, award: Award) {
    job = award.job() else return
    for commitment in job.commitments {
      @held.add_amount(commitment.registration, commitment.cents)
    }
  }
}

pub type State {
  // By the tender's id. A tender that closed before awards were kept has none.
  pub awards: store.Table<Text, Award, store.InMemory, AwardIndexes> = store.Table(),

  // A bid's owner is the account that sealed it. access.stet says who may look inside.
  pub bids: store.Table<InTender, Private<Bid>, store.InMemory, BidIndexes> = store.Table(),
  pub firms: store.Table<Text, Firm, store.InMemory, FirmIndexes> = store.Table(),
  pub outcomes: store.Table<Text, Outcome> = store.Table(),          // by the tender's id
  pub reservations: store.Table<Text, Reservation> = store.Table(),  // by the registration
  pub tenders: store.Table<Text, Tender, store.InMemory, TenderIndexes> = store.Table(),
}

pub State is store.Tables

pub const database = saved_state.Database<State>.new()

// `tx.new_id()` begins with a counter, which would show how busy the bidders have been.
pub fn new_id() -> Text { codec.hex(Random.bytes(16)) }

pub fn State.is_retired(self, account: Str) -> Bool { @firms.get(account)?.is_retired == true }

// This is only for the rules and the claims. main.stet's claim stops a route from calling it.
fn contents(stored: Private<Bid>) -> read Bid {
  stored.read(private_rows.read_as(stored.owner)) else panic("it's read as its owner")
}

pub spec fn State.bid(self, tender: Str, id: Str) -> Bid? { contents(try @bids.row((tender, id))) }
