// The rules that every change to the stored data has to pass, with a function for each table.
// They're of three kinds:
// - Most are checked at each change, and proved too. `tx.keeps_rule` does the checking, and a
//   `proved require` on its answer asks for the proof. A `proved require` never runs, so the call
//   can't go inside it. That's why the answer gets a `kept_` name. Keep the two lines together,
//   since without the second the rule is only checked.
// - The two in `commitment_rules` use `tx.guard_rule`, so they're checked but not proved.
// - The two at the end of `rules` are proved but never checked.
part of state

pub State is saved_state.Stored {
  keeps_members = true

  fn rules(before: State, after: State, edit tx: Tx) {
    // A new table won't compile until it's listed here. Give it rules too.
    State { awards: _, bids: _, firms: _, outcomes: _, reservations: _, tenders: _ } = after

    // A change that breaks several rules is told the first.
    register_rules(before, after, edit tx)
    tender_rules(before, after, edit tx)
    outcome_rules(before, after, edit tx)
    award_rules(before, after, edit tx)
    commitment_rules(before, after, edit tx)
    bid_rules(before, after, edit tx)

    // These never run, since they read far more rows than a change edits. They span the tables, and
    // state_closing.stet says what they mean.
    if not tx.skips_proof {
      proved require if before.is_valid() { after.is_valid() }
      proved require every id: Text {
        if before.outcomes.row(id) is none and after.outcomes.row(id) is some(outcome) {
          before.leads_to(id, outcome)
        }
      }
    }
  }
}

// The firms, and the reservations of their registrations.
fn register_rules(before: State, after: State, edit tx: Tx) {
  State { firms, reservations, .. } = after

  recorded_by_admin = firms.all_changes(before.firms, (_, _, _) => tx.role >= admin_role)
    and reservations.all_changes(before.reservations, (_, _, _) => tx.role >= admin_role)
  kept_recorded_by_admin = tx.keeps_rule("only the administrator records a firm", recorded_by_admin)
  proved require kept_recorded_by_admin

  firms_stay = firms.all_changes(before.firms, (_, _, now) => now is not none)
  kept_firms_stay = tx.keeps_rule("a firm stays in the register", firms_stay)
  proved require kept_firms_stay

  retired_for_good = firms.all_changes(before.firms, (_, was, now) => match (was, now) {
    (some(earlier), some(later)) if earlier.is_retired => {
      corrected = Firm { ..earlier, registration: later.registration }
      later == corrected
    }
    else => true
  })

  kept_retired_for_good =
    tx.keeps_rule("a retired record changes only in its registration", retired_for_good)
  proved require kept_retired_for_good
}

fn tender_rules(before: State, after: State, edit tx: Tx) {
  State { outcomes, tenders, .. } = after

  published_by_admin =
    tenders.all_changes(before.tenders, (_, was, _) => { was is not none or tx.role >= admin_role })

  kept_published_by_admin =
    tx.keeps_rule("only the administrator publishes a tender", published_by_admin)
  proved require kept_published_by_admin

  terms_fixed = tenders.all_changes(before.tenders, (_, was, now) => match (was, now) {
    (some(earlier), some(later)) => {
      moved = Terms { ..earlier.terms, closes_at: later.terms.closes_at }
      later.terms == moved
    }
    (some(_), none) => false
    (none, _) => true
  })

  kept_terms_fixed = tx.keeps_rule("a published tender keeps its other terms", terms_fixed)
  proved require kept_terms_fixed

  // This doesn't call `takes_bids`, so that a slip there can't change the rule too.
  only_put_off = tenders.all_changes(before.tenders, (_, was, now) => match (was, now) {
    (some(earlier), some(later)) if later.terms.closes_at != earlier.terms.closes_at => {
      is_open = not earlier.is_closed and tx.now < earlier.terms.closes_at
      tx.role >= admin_role and is_open and later.terms.closes_at > earlier.terms.closes_at
    }
    else => true
  })

  kept_only_put_off =
    tx.keeps_rule("a deadline moves only later, by the administrator, while open", only_put_off)
  proved require kept_only_put_off

  // A deadline from before this rule stands. This doesn't use the routes' limit, so that a slip
  // there can't change the rule too.
  not_too_far = tenders.all_changes(before.tenders, (_, was, now) => {
    closes_at = now?.terms.closes_at else return true
    was?.terms.closes_at == some(closes_at) or closes_at - tx.now <= 24h * 366
  })

  kept_not_too_far = tx.keeps_rule("a new deadline is at most 366 days away", not_too_far)
  proved require kept_not_too_far

  original_kept = tenders.all_changes(before.tenders, (_, was, now) => {
    now?.original_closes_at() == (was?.original_closes_at() else now?.terms.closes_at)
  })

  kept_original_kept = tx.keeps_rule("a tender keeps its original closing time", original_kept)
  proved require kept_original_kept

  closed_for_good = tenders.all_changes(before.tenders, (id, was, now) => {
    if now?.is_closed == true { outcomes.has(id) } else { was?.is_closed != true }
  })

  kept_closed_for_good =
    tx.keeps_rule("a tender closes with an outcome, and for good", closed_for_good)
  proved require kept_closed_for_good
}

fn outcome_rules(before: State, after: State, edit tx: Tx) {
  State { outcomes, tenders, .. } = after

  saved_at_closing = outcomes.all_changes(before.outcomes, (id, was, _) => {
    was is none
      and tenders.get(id) is some(tender)
      and tender.is_closed
      and tx.now >= tender.terms.closes_at
  })

  kept_saved_at_closing =
    tx.keeps_rule("an outcome is saved once, when its tender closes", saved_at_closing)
  proved require kept_saved_at_closing

  closed_in_order =
    outcomes.all_changes(before.outcomes, (id, _, _) => before.next_to_close() == some(id))
  kept_closed_in_order = tx.keeps_rule("tenders close in order", closed_in_order)
  proved require kept_closed_in_order
}

fn award_rules(before: State, after: State, edit tx: Tx) {
  State { awards, outcomes, .. } = after

  // Without its award, a tender would read as one from before they were kept.
  awarded_at_closing = outcomes.all_changes(before.outcomes, (id, _, _) => awards.has(id))
    and awards.all_changes(before.awards, (id, was, now) => {
      now is not none and (was is not none or (outcomes.has(id) and not before.outcomes.has(id)))
    })

  kept_awarded_at_closing =
    tx.keeps_rule("an award begins when its tender closes, and stays", awarded_at_closing)
  proved require kept_awarded_at_closing

  changed_by_admin =
    awards.all_changes(before.awards, (_, was, _) => was is none or tx.role >= admin_role)
  kept_changed_by_admin = tx.keeps_rule("only the administrator changes an award", changed_by_admin)
  proved require kept_changed_by_admin

  history_grows = awards.all_changes(before.awards, (_, was, now) => match (was, now) {
    (some(earlier), some(later)) =>
      later.history.first_items(earlier.history.size) == earlier.history
    else => true
  })

  kept_history_grows = tx.keeps_rule("an award's history only grows", history_grows)
  proved require kept_history_grows

  ended_for_good = awards.all_old_rows(before.awards, award => award.standing is :held(_))
  kept_ended_for_good =
    tx.keeps_rule("an award that's completed or unawarded never changes", ended_for_good)
  proved require kept_ended_for_good
}

// What the awards commit, against the register. These aren't proved, since they go by the `held`
// index, and no claim says which keys and totals a change leaves in that.
fn commitment_rules(before: State, after: State, edit tx: Tx) {
  State { awards, firms, .. } = after

  registered = awards.all_changes(before.awards, (_, _, now) => {
    if now is some(award) { after.has_current_registrations(award) } else { true }
  })
    and firms.all_changes(before.firms, (_, was, now) => match (was, now) {
      (some(earlier), some(firm)) if earlier.registration != firm.registration => awards
        .all_with_key(it => it.held, earlier.registration)
        .all(row => after.has_current_registrations(row.value()))
      else => true
    })

  tx.guard_rule("a job counts under its firms' registrations", registered)

  // A job that stays with its bid isn't tested, since its firms' records may be corrected.
  within_capacity = awards.all_changes(before.awards, (_, was, now) => {
    job = now?.job() else return true
    was?.job()?.bid == some(job.bid) or job.commitments.all(each => {
      firm = firms.get(each.firm) else return false
      holder = firms.find(it => it.unretired_by_registration, firm.registration)?.1 else firm
      after.committed(firm.registration) <= holder.capacity
    })
  })

  tx.guard_rule("no firm is given a job past its capacity", within_capacity)
}

fn State.has_current_registrations(self, award: Award) -> Bool {
  job = award.job() else return true
  job.commitments.all(each => @firms.get(each.firm)?.registration == some(each.registration))
}

fn bid_rules(before: State, after: State, edit tx: Tx) {
  State { bids, firms, .. } = after

  // This doesn't call `takes_bids`, so that a slip there can't change the rule too.
  in_time = bids.all_changes(before.bids, ((id, _), _, _) => {
    before.tenders.get(id) is some(tender)
      and not tender.is_closed
      and tx.now < tender.terms.closes_at
  })

  kept_in_time = tx.keeps_rule("bids change only while their tender is open", in_time)
  proved require kept_in_time

  stamped = bids.all_changes(before.bids, (_, was, now) => match (was, now) {
    (none, some(sealed)) => contents(sealed).sealed_at == tx.now
    (some(sealed), some(edited)) => contents(edited).sealed_at == contents(sealed).sealed_at
    (_, none) => true
  })

  kept_stamped = tx.keeps_rule("a bid has the time when it was made", stamped)
  proved require kept_stamped

  // These two look only at new bids, since `own_doing` lets no edit change a firm or a share.
  only_recorded = bids.all_changes(before.bids, (_, was, now) => match (was, now) {
    (none, some(sealed)) => contents(sealed).stakes.all(stake => firms.has(stake.firm))
    else => true
  })

  kept_only_recorded = tx.keeps_rule("a bid names only recorded firms", only_recorded)
  proved require kept_only_recorded

  shared_out = bids.all_changes(before.bids, (_, was, now) => match (was, now) {
    (none, some(sealed)) => contents(sealed).is_shared_out()
    else => true
  })

  kept_shared_out = tx.keeps_rule("a bid's firms differ, and share 100% of it", shared_out)
  proved require kept_shared_out

  // A stake that was there already stands, so other partners can still agree to the bid.
  retired_stay_out = bids.all_changes(before.bids, (_, was, now) => match (was, now) {
    (none, some(sealed)) =>
      contents(sealed).stakes.all(stake => firms.get(stake.firm)?.is_retired != true)
    (some(sealed), some(edited)) => contents(edited).stakes.all(stake => {
      firms.get(stake.firm)?.is_retired != true or contents(sealed).stakes.has(stake)
    })
    (_, none) => true
  })

  kept_retired_stay_out =
    tx.keeps_rule("a retired firm is in no new bid, and agrees to none", retired_stay_out)
  proved require kept_retired_stay_out

  own_doing = bids.all_changes(before.bids, (_, was, now) => {
    owner = was?.owner else tx.user_id
    reader = private_rows.read_as(owner)
    (now is none or now?.owner == owner)
      and is_own_doing(was?.read(reader), now?.read(reader), tx.user_id)
  })

  kept_own_doing = tx.keeps_rule("a firm acts only for itself", own_doing)
  proved require kept_own_doing
}

// An account may propose a bid, add its own agreement to one, or withdraw one that names it.
fn is_own_doing(was: Bid?, now: Bid?, account: Str) -> Bool {
  is_named = (was else now)?.stakes.any(stake => stake.firm == account) == true
  match (was, now) {
    (none, some(bid)) =>
      bid.stakes.all(stake => stake.has_agreed == (stake.firm == account)) and is_named
    (some(bid), some(agreed)) => agreed == bid.agreed_by(account)
    (some(_), none) => is_named
    (none, none) => true
  }
}
