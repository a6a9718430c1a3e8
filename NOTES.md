# Notes

## Rules that must always hold
1. Nobody, including the administrator, can read a tender's prices before it closes. They're drawn at
   closing, without looking at the bids, so they're in no data file before then.
2. Until closing, no route shows a bid to anyone but the accounts in it. From then on, nobody can change it.
3. A bid has the time when it was made, and its accounts are different recorded ones that share 100% of it.
   Naming an account without its agreement neither puts it in a bid that counts nor gets its own bid excluded.
4. A firm that's in more than one bid, alone or in partnerships, has them all excluded, and their picks don't
   count. Accounts that show one registration at closing are one firm.
5. At closing, the cheapest bid from the floor to the ceiling that qualifies wins, and no other does. A bid
   qualifies only if each of its firms has the experience and the capacity for its own share.
6. A result comes from its own tender's terms, every agreed bid as it was sealed, and the register at closing,
   and it never changes. Anyone can recompute its target and floor exactly from its prices and picks, and the
   reason that it gives a losing bid is true.
7. Tenders close in order of `closes_at`, and then of id, even if several fell due while the server was down.
   No bid can stop one from closing, and no stream of bids holds them up: 1,000 tenders of 10 bids each close
   within five seconds of their deadline.
8. A published tender's terms and its `original_closes_at` never change, except that the administrator can
   move its deadline later while it's open. No new deadline is more than 366 days after the request that sets it.
9. No firm is given a job that, with those it already holds, takes it past its present capacity. That's the
   capacity of the unretired account with its registration, if there is one. Accounts that show one
   registration hold the same jobs, so replacing an account frees nothing.
10. At most one bid holds a job, and nobody chooses the next. It's the cheapest waiting bid that qualifies,
    and no bid is examined twice.
11. Only the administrator records a forfeit or a completion, and only of the bid that holds the job right
    then. An award's history only grows, a completion is final, and freed capacity reopens no earlier decision.
12. No record is removed from the register. Only the administrator retires an account, which is permanent, and
    then only its registration can change. It never gets into another bid that counts, but what it sealed or
    agreed to earlier stands. Retiring it neither changes a bid nor shows whether it has one.
13. A correction separates accounts that show one registration only when the administrator says so.
14. Nobody, including the administrator, can change an account's password without knowing it. Changing it ends
    all of that account's earlier sessions.
15. An administrator who has been replaced can never act again.

## Other rules

### Accounts and the register
- No account can be deleted, and there's no quota on accounts or tenders.
- An administrator's account can't be a firm, even once it's replaced (409 `is_administrator`). Replacing it ends
  its sessions, and logging in with the right password then gets 403 `shut_out`.
- A wrong `password` at `POST /password` gets 403 `bad_password`. A new one gets 400 `bad_password` if
  it's under 8 characters, over 4,096 bytes, well known, or the account's name, just as at joining.
- A retired account that seals or agrees to a bid gets 403 `retired`, and naming it as a partner gets 400
  `unknown_partner`. It can still log in, and see or withdraw its earlier bids. So can a thief who has changed its
  password and shut the firm out.
- The register holds 1,000 records, retired ones included. So in a full register an account can be retired,
  but its replacement gets 409 `too_many_firms`.
- A registration is up to 40 capital letters and digits, and belongs to one unretired account at a time. That
  account gives it up when it's corrected or retired. No other unretired account can have it until every
  tender that was then open has reached its closing time, whether or not the firm has bid. That goes by the
  machine's clock, so don't set it back past the deadline of a tender that's still `closing`.
- A tender that's published after a registration was given up doesn't lengthen the wait. The exception is where
  both happened before deadlines could move: their order wasn't saved, so the tender counts unless it was
  published to close after the wait was to end.
- A capacity can be lowered below what's committed, which takes no job away. The firm then `lacks_capacity`
  even on a tender whose `min_capacity` is 0.

### Corrections
- A correction's refusals all have status 409, change no account, and come in this order. Editing another field of a
  retired record gets `retired`. Leaving out `all_accounts`, or sending null, gets `shared_registration` if other
  accounts show the old registration. Then come `registration_taken` and `registration_reserved`.
- `all_accounts` has no effect unless the registration changes, and it changes nothing else in the other records.
- A retired record can be corrected even to a registration that's taken or reserved, and no wait starts or ends.
  An unretired one can't, and gives its old one up, even if it's only corrected along with another.
- A job belongs to the accounts in its bid, and counts under the registration that each shows now. So an
  account that's corrected with `all_accounts` false takes its own jobs away from the others, and a correction
  can leave a firm with more committed than its capacity.
- Two partners in one bid can come to show the same registration, by a correction once one of them is retired.
  That doesn't exclude the bid, but they need room for both shares together. So it can be told `lacks_capacity`
  although each share fits by itself, and only the register shows why. Experience goes by each account's share.
- A correction after closing excludes no bid. So if a typo is mended too late, two bids that counted can come
  to show one registration, and a forfeit of one can pass the job to the other, if the firm has the capacity.

### Tenders
- An estimate is from 10,000 to 10^13 cents, and no other amount may be over 10^14. A spread is from 1%
  to 99%, and a floor from 1% to 100%.
- A closing time is cut to whole milliseconds, and must be in the future. A bid at that very moment is too
  late. One that's over 366 days away gets 400 `too_far`, but from the year 10000 on it's refused as unreadable.
- Putting a tender off to its present closing time changes nothing, and an earlier one gets 400 `not_later`. Once
  the closing time has come, any valid time gets 409 `closed`, even if there's no result yet.
- A tender that's put off in steps can go more than 366 days past its publishing. Firms aren't told, and only
  the first and the present closing times are kept. Its result shows the one that finally applied.
- Tenders are listed by their present closing times, latest first. So someone who's paging through the
  list can miss one that's put off meanwhile.
- A tender can't be cancelled, and no tender, bid or result is removed after closing.
- A deadline passes even if the server is down or full. At 75% of the memory limit new bids get 507, and a
  large tender may stay `closing` until the server has more memory. Those after it wait too. After a closing
  has failed, the next try may be up to a minute later.

### Bids
- On each tender, an account may send one bid alone and one for a partnership, which has at most 10 firms. To
  change one, it withdraws it and sends another, which has a new `sealed_at` and needs its partners' agreement
  again. A firm isn't warned that it's in two bids.
- A firm that's asked to be a partner sees the bid's amount and picks before it agrees.
- A partner can withdraw an agreed bid at the last moment, and bid alone. The others can't keep a bid of their
  own in reserve, since both would be excluded.
- A proposal that isn't fully agreed by closing, or a bid that was withdrawn, is never published and
  excludes nothing.
- A proposal that an account sealed or agreed to before it was retired counts if its other partners agree
  later. One that it hadn't agreed to can never count, and its lead has to withdraw it to send another.
- A bid's `sealed_at` is the machine's time when it was proposed, however late its partners agree. So it can
  win a tie against a bid that was complete before it was, or against an earlier one if the clock is set back.

### Results and jobs
- Bids are examined on the records as they are at closing, or at a forfeit, so a mistake in one can be mended
  after its firm has bid. But the administrator can then also knock a bid out, or have it win under another
  name. The result and the history show the records that were used, but not their registrations. So if a retired
  bidder is given another bidder's registration, both are excluded, and the result doesn't show why.
- A result shows a retired account with its replacement's capacity, higher or lower, even in a bid that wasn't
  examined. The register shows its own.
- Nobody can be shown beforehand that a tender's prices are fixed. An operator who restores a backup from
  before closing gets a new draw.
- A forfeit is the only way to overrule a winner, and doesn't count against the firm on any other tender. Its
  reason is public.
- A firm's jobs are listed in order of their tenders' ids.
