// The capacity that counts for an account, and how much of it is committed.
part of state

pub fn State.committed(self, registration: Str) -> Size {
  @awards.sum_by(it => it.held, registration)
}

spec fn Firm.holds(self, registration: Str) -> Bool {
  not @is_retired and @registration == registration
}

// Says that this is the record's own capacity, unless it's retired and another account holds its
// registration. Then it's that account's.
spec fn State.is_capacity_of(self, firm: Firm, capacity: Int) -> Bool {
  is_held = any id: Text {
    @firms.row(id) is some(other) and other.holds(firm.registration)
  }

  if not firm.is_retired or not is_held { return capacity == firm.capacity }
  any id: Text {
    @firms.row(id) is some(other) and other.holds(firm.registration) and other.capacity == capacity
  }
}

// This doesn't use `find`, which can panic, so that closing can be proved not to.
fn State.capacity_of(self, firm: Firm) -> Cents {
  claim @is_capacity_of(firm, result)

  if not firm.is_retired { return firm.capacity }
  holders = @firms.all_with_key(it => it.unretired_by_registration, firm.registration).values()
  holders.first()?.capacity else firm.capacity
}

// Says that the party has its own account's name, registration and experience, and the capacity
// that counts for it, which may be its replacement's.
spec fn State.matches_register(self, party: Party) -> Bool {
  @firms.row(party.firm) is some(firm)
    and (party.name, party.registration, party.experience)
      == (firm.name, firm.registration, firm.experience)
    and @is_capacity_of(firm, party.capacity)
}

// Says that the party matches the register, and has what's committed under its registration now.
// The rules can't use this, since a proof there doesn't know that the index has been built.
pub spec fn State.is_current(self, party: Party) -> Bool {
  @matches_register(party) and party.committed == @committed(party.registration)
}

pub fn State.party(self, id: Str, share: Percent) -> Party {
  claim (result.firm, result.share) == (id, share) and @is_current(result)

  firm = @firms.get(id) else panic("a firm is never removed from the register")
  Party {
    firm: id,
    name: firm.name,
    share,
    experience: firm.experience,
    capacity: @capacity_of(firm),
    committed: @committed(firm.registration),
    registration: firm.registration,
  }
}

// Says that the job, with those that are held already, takes no registration past its capacity.
pub spec fn State.has_room_for(self, job: Job) -> Bool {
  opaque

  every commitment in job.commitments {
    @firms.row(commitment.firm) is some(firm)
      and commitment.registration == firm.registration
      and any capacity: Int {
        @is_capacity_of(firm, capacity)
          and @committed(firm.registration)
              + job.commitments.sum(each => if each.registration == firm.registration {
                each.cents
              } else {
                0
              })
            <= capacity
      }
  }
}
