# Notes

## Open questions
SPEC.md and the tickets leave these open. Each says what the service does until the owner decides otherwise.

- **Question 15: Does a correction after closing exclude a waiting bid?** No. Bids are excluded only at closing,
  and the result stands. So if a typo is mended too late, two bids that counted can come to show one
  registration, and a forfeit of one can pass the job to the other, if the firm has the capacity.

## Rules that must always hold
1. Nobody, including the administrator, can read a tender's prices before it closes. They're drawn at
   closing, without looking at the bids, so they're in no data file before then. The cost is that nobody
   can be shown beforehand that they're fixed: an operator who restores a backup from before closing gets
   a new draw.
2. Until closing, only the firms in my bid can see it. After closing, nobody can change it. That's true
   of every route, but the data files hold bids unencrypted, and the log shows which accounts have bid.
3. Anyone can recompute the target and the floor exactly from the published prices and picks.
4. A bid below the floor, or above the ceiling, never wins.
5. At closing, the cheapest bid in between that qualifies wins, and no other does.
6. A firm that bids both alone and in a partnership has both bids excluded, and so does one that's in
   two partnerships. Accounts that show one registration at closing are one firm, so no registration has
   two bids that count on one tender. An excluded bid's picks don't count, or a firm could pick twice by
   bidding twice.
7. Nobody can put my firm in a bid, or get my bid excluded, by naming me without my agreement.
8. A result comes from its own tender's terms, every agreed bid as it was sealed, and each firm's own
   record. The reason that it gives a losing bid is true.
9. A bid has the time when it was made. Its firms are different recorded firms that share 100% of it.
10. No firm is removed from the register, and no bid can stop a tender from closing.
11. Only the administrator retires an account. It's permanent, and then only the record's registration can change.
12. A retired account never gets into another bid that counts. What it sealed or agreed to earlier
    stands. Retiring it neither changes a bid nor shows whether it has one.
13. Nobody, including the administrator, can change my password without knowing it. Changing it ends all
    of my earlier sessions.
14. No bid wins unless each of its firms has the experience and the capacity for its own share.
15. No firm is given a job that, with those it already holds, takes it past its present capacity. That's the
    capacity of the unretired account with its registration, if there is one. Accounts that show the same
    registration hold the same jobs, so replacing an account frees nothing.
16. Tenders close in order of `closes_at`, and then of id, even if several fell due while the server was down.
    No stream of bids holds them up: 1,000 tenders of 10 bids each close within five seconds of their deadline.
17. Nobody chooses a job's next holder. It's the cheapest waiting bid that qualifies, and no bid is
    examined twice. At most one bid holds a job.
18. Only the administrator records a forfeit or a completion, and only of the bid that holds the job right
    then. A completion is final, and freed capacity reopens no earlier decision.
19. A published result never changes, and an award's history only grows.
20. A deadline only ever moves later, only by the administrator, and only while the tender is open.
21. No other term of a published tender ever changes, and nor does its `original_closes_at`.
22. An administrator who has been replaced can never act again.
23. A correction separates accounts that show one registration only when the administrator says so.
24. No new deadline is more than 366 days after the request that sets it.

## Other rules
- The estimate is public, and so is the register, with each firm's experience and capacity.
- A registration is up to 40 capital letters and digits, and belongs to one unretired account at a time. That
  account gives it up when it's corrected or retired. No other unretired account can have it until every
  tender that was then open has reached its closing time, however far that's put off, and whether or not the
  firm has bid. That goes by the machine's clock, so don't set it back past the deadline of a tender that's
  still `closing`.
- A tender that's published after a registration was given up doesn't lengthen the wait. The exception is where
  both happened before deadlines could move: their order wasn't saved, so the tender counts unless it was
  published to close after the wait was to end.
- A job belongs to the accounts in its bid, and counts under the registration that each shows now. So an
  account that's corrected with `all_accounts` false takes its own jobs away from the others, and a correction
  can leave a firm with more committed than its capacity.
- Of a correction's refusals, `retired` comes first, then `shared_registration`, and then `registration_taken`
  and `registration_reserved`. An `all_accounts` of null counts as left out.
- Two partners in one bid can come to show the same registration, by a correction once one of them is retired.
  That doesn't exclude the bid. They're one firm, which needs room for both shares. Such a bid can be told
  `lacks_capacity` although each share fits by itself, and only the register shows why. Experience still goes
  by each account's own share.
- An administrator's account can't be a firm, even once it's replaced. No account can be deleted.
- A wrong `password` at `POST /password` gets 403 `bad_password`. A new one gets 400 `bad_password` if
  it's under 8 characters, over 4,096 bytes, well known, or the account's name, just as at joining.
- Whoever knows a firm's password can change it, and shut the firm out. Retiring the account stops them
  from bidding, but not from seeing or withdrawing its earlier bids.
- The register holds 1,000 firms, retired ones included, and a partnership has at most 10. So in a full
  register an account can be retired, but its replacement gets 409 `too_many_firms`.
- An estimate is from 10,000 to 10^13 cents, and no other amount may be over 10^14. A spread is from 1%
  to 99%, and a floor from 1% to 100%.
- A closing time is cut to whole milliseconds, and must be in the future. A bid at that very moment is too
  late, and so is putting the tender off. One from the year 10000 on is refused as unreadable, and not as
  `too_far`.
- There's no limit on how often a tender is put off, so in steps it can go more than 366 days past its
  publishing. Firms aren't told, and only the first and the present closing times are kept.
- Tenders are listed by their present closing times, latest first. So someone who's paging through the
  list can miss one that's put off meanwhile.
- On each tender, a firm may send one bid alone and one for a partnership. To change one, it withdraws
  it and sends another, which has a new `sealed_at` and needs its partners' agreement again.
- A bid's `sealed_at` is the machine's time, so if that's set back, a later bid can win a tie.
- For a tie, a partnership's bid is sealed when it was proposed, however late its partners agree. So it
  beats an equal bid that was complete before it was.
- A deadline that wasn't put off in time stands, even if the server was down or full. No tender, bid or
  result is removed after closing, and there's no quota on accounts or tenders. At 75% of the memory limit
  new bids get 507, and a large tender may stay `closing` until the server has more memory. Those after it
  wait too. After a closing has failed, the next try may be up to a minute later.
- A proposal that a firm sealed or agreed to before it was retired still counts, if its other partners
  agree later. One that it hadn't agreed to can never count, and its lead has to withdraw it to send another.
- A firm isn't warned that it's in two bids. They're excluded at closing.
- A firm that's asked to be a partner sees the bid's amount and picks before it agrees.
- A proposal that isn't fully agreed by closing, or a bid that was withdrawn, is never published and
  excludes nothing.
- Firms are examined on their records at closing, so a mistake in one can be corrected after it has bid.
  But the administrator can then also knock out a firm that has bid, or have its bid win under another
  name. The result shows the records that were used, but not their registrations. So if a retired bidder is
  given another bidder's registration, both are excluded, and the result doesn't show why.
- If no bid qualifies, the result is still published, with no winner.
- A tender can't be cancelled, and a forfeit is the only way to overrule its winner.
- A capacity can be lowered below what's committed, which takes no job away. The firm then `lacks_capacity`
  even on a tender whose `min_capacity` is 0.
- A result shows a retired account with its replacement's capacity even in a bid that wasn't examined. The
  register goes on showing its own.
- The administrator can knock out a waiting bid, by editing a record before the forfeit. The history shows the
  records that were used.
- A forfeit doesn't count against the firm on any other tender. Its reason is public, and can't be edited.
- A firm's jobs are listed in order of their tenders' ids.
