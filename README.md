# The Price Nobody Knows

An HTTP service for building tenders, where the bidders' own blind picks determine the target price.
Each firm seals an amount and picks two of 15 numbered slots. The slots' prices aren't drawn until
closing, so before then no insider has a number to leak.

## Running it

    stet build
    ADMIN_NAME=chair ADMIN_PASSWORD='a long password' tmp/main

It listens on `HOST` and `PORT` (127.0.0.1:8080), and keeps its data in the folder `DATA` (data/).
`ADMIN_PASSWORD` is only the administrator's first password, so a restart doesn't undo a change to it.
From another shell, this runs a tender that closes in five seconds:

```sh
api() { curl -s -X "$1" "127.0.0.1:8080$2" ${3:+--json "$3"} ${4:+-H "Authorization: Bearer $4"}; }
field() { python3 -c "import json, sys; print(json.load(sys.stdin)['$1'])"; }

admin=$(api POST /login '{"name": "chair", "password": "a long password"}' | field token)
ann=$(api POST /join '{"name": "ann", "password": "another password"}')
api PUT /firms/$(echo "$ann" | field id) '{"name": "Ann Roofing", "registration": "R1001",
  "experience": 9000000, "capacity": 6000000}' $admin

tender=$(api POST /tenders '{"title": "A new roof", "estimate": 5000000, "min_experience": 5000000,
  "min_capacity": 5000000, "closes_at": "'$(date -u -d '5 seconds' +%FT%TZ)'"}' $admin | field id)
api POST /tenders/$tender/bids '{"amount": 4600000, "picks": [3, 11]}' $(echo "$ann" | field token)

sleep 6
api GET /tenders/$tender/result
```

## Routes

Bodies are JSON, money is in whole cents, and times are RFC 3339. A refusal has an `error` code and a
`message`. A list takes `?limit=` (up to 200) and `?from=`, which is the previous page's `next`.

| Route | Who | What |
|-|-|-|
| `POST /join`, `POST /login` | Anyone | Takes `name` and `password`, and returns the account's `id` and a bearer `token` |
| `POST /logout` | Signed in | Ends the session |
| `POST /password` | Signed in | Changes your own password. Takes `password` and `new_password`, ends all of the account's sessions, and answers as logging in does |
| `PUT /firms/:id` | Administrator | Records the firm behind an account, which lets it bid: `name`, `registration`, `experience` (the value of its completed work) and `capacity` (the value that it can take on). Correcting a registration may need `all_accounts` |
| `PUT /firms/:id/retirement` | Administrator | Retires a recorded account for good, and returns its record, in which only the `registration` can be edited from then on. It takes no body |
| `GET /firms`, `GET /firms/:id` | Anyone | The register, where each record also shows whether it's `retired`, and the capacity that it has `committed` |
| `GET /firms/:id/jobs` | Anyone | The `jobs` that the firm holds, each with its `tender`, its `bid` and what the firm has `committed` to it |
| `POST /tenders` | Administrator | Takes `title`, `estimate`, `min_experience`, `min_capacity` and `closes_at`, and optionally `description`, `spread_percent` (2) and `floor_percent` (88) |
| `PUT /tenders/:id/deadline` | Administrator | Takes a later `closes_at` for an open tender, and returns the tender |
| `GET /tenders`, `GET /tenders/:id` | Anyone | The terms, a `status` of `open`, `closing` or `closed`, and the `original_closes_at` that it was published with |
| `POST /tenders/:tender/bids` | A firm | Seals an `amount` and two `picks` from 1 to 15. A partnership adds `partners`, as in `[{"firm": ID, "share": 40}]`, and the sender has the rest of the 100% |
| `GET /tenders/:tender/bids` | Signed in | The bids that name your firm |
| `PUT /tenders/:tender/bids/:id/agreement` | A partner | Agrees to a bid, which counts only once all of its partners have |
| `DELETE /tenders/:tender/bids/:id` | A firm in the bid | Withdraws or declines it |
| `GET /tenders/:tender/result` | Anyone, after closing | The `terms`, `prices`, `chosen_slots`, `target`, `ceiling`, `floor`, the `winner` (a bid's id, or null), and the `bids`, each with its picks, its firms' records and a `verdict` |
| `GET /tenders/:tender/award` | Anyone, after closing | A `status` of `held`, `completed` or `unawarded`, the `bid` that holds or completed the job (or null), and the `history` since closing |
| `POST /tenders/:tender/award/completion` | Administrator | Takes the holder's `bid`, records the job as completed for good, and returns the award |
| `POST /tenders/:tender/award/forfeit` | Administrator | Takes the holder's `bid` and a `reason` of up to 2,000 bytes, passes the job on, and returns the award |
| `GET /healthz` | Anyone | Whether the server is ready |

## Replacing an account

If a password may have been seen, its firm changes it by `POST /password`, and keeps its account. But
nobody can reset a lost one, since they could then read the firm's sealed bids. Instead:

1. The administrator retires the old account, by `PUT /firms/:id/retirement`. It can no longer seal a
   bid or agree to one (403 `retired`), or be named as a partner (400 `unknown_partner`). What it sealed
   or agreed to earlier stands, and it can still log in to see or withdraw those bids. Correct its
   name and experience first if that's needed, since those bids are examined on them.
2. The firm joins under a new name.
3. The administrator records the new account under the same registration. That gets 409
   `registration_reserved` until every tender that was open at the retirement has reached its closing time.
   Putting one of those off makes this wait longer too.

This frees no capacity, since accounts that show the same registration have the same jobs. Whenever the
old account's bid is examined, it has the capacity of the unretired account with its registration, whether
that's higher or lower, or its own if there's none. Its name and experience stay its own.

## Correcting a registration

The service tells firms apart by their registrations, so **a typo that nobody corrects goes unnoticed.** A firm
that's recorded under two can get two bids to count, and has its capacity twice.

`PUT /firms/:id` corrects one, and the account's jobs follow it. If other accounts show the registration
that's being corrected, the request also needs `all_accounts`, or it gets 409 `shared_registration`. With true,
they all get the new registration, and nothing else in their records changes. With false, only this one does.
In any other request it has no effect.

A retired record can be corrected even to a registration that's taken or reserved, and no wait starts or ends.
Changing any of its other fields gets 409 `retired`. An account that isn't retired can get 409
`registration_taken` or `registration_reserved`, and its old registration is reserved as at a retirement, even
if it's corrected along with another. A refusal changes no account.

## Replacing the administrator

If the administrator's password is lost or stolen, start the server with a new `ADMIN_NAME` and its
`ADMIN_PASSWORD`. That shuts out every earlier administrator for good. Their sessions end, and logging in
gets 403 `shut_out` even with the right password. What they recorded stands.

A name that any account has already adds nobody, and changes nothing. **So log in under the new name to
check,** since anyone could have joined under it first.

## Putting off a deadline

The administrator can move an open tender's `closes_at` later, any number of times. It stays `open` until
the new time, and takes its place in the closing order by that. Sealed bids stand, with their `sealed_at`,
and the result's `terms` show the closing time that finally applied.

Sending the present closing time changes nothing, and an earlier one gets 400 `not_later`. Once the closing
time has come, any valid time gets 409 `closed`, even if there's no result yet.

Here and at publishing, a new closing time more than 366 days after the request gets 400 `too_far`. A deadline
that an earlier release took stands, however far off it is. **A nearer slip still can't be undone,** and until
that tender's closing time, no account that's retired can be replaced.

## Closing

Tenders close by themselves, in order of `closes_at` and then of id. Anyone can repeat steps 2 to 5 from
a result, as check_result.py does.

1. Each slot gets a random price within `spread_percent` of the estimate. Slot 1's is listed first.
2. If a firm is in more than one bid, all of those are `excluded`, and their picks don't count. Accounts
   that show one registration are one firm.
3. The four most-picked slots are chosen. A tie goes to the lower number, even at no picks.
4. The target is their mean, rounded down to a cent, and it's also the ceiling. The floor is
   `floor_percent` of it, rounded up. A bid outside is `below_floor` or `above_ceiling`, and one that
   equals either is inside.
5. The rest are examined from the cheapest up, and equal ones by `sealed_at` and then `id`. A bid
   `lacks_experience` if any of its firms has less than its share of `min_experience`, with no rounding.
   Otherwise it `lacks_capacity` if any firm's `capacity`, less what it had `committed` just before this
   closing, is under its share of `min_capacity`. The first that lacks neither has `won`, and those after
   it are `not_examined`.

A result doesn't show registrations. So where two of its accounts had the same one, checking steps 2 and 5
also takes the register as it was at closing (see NOTES.md).

A result is never worked out again. One that an earlier release published may have added the partners'
experience up in step 5. One from before jobs used capacity shows `committed` as 0.

## After the award

The winning bid holds the job. While it does, each of its firms has committed its share of
`min_capacity`, rounded up to a cent. A completion or a forfeit frees that. Both have to name the bid that
holds the job right then, or they get 409 `not_held`, so a repeat never strikes out a second firm.

At a forfeit, the bids that the result left `not_examined` are examined in its order, until one qualifies
and holds the job. That's step 5 again, on each account's record and commitments as they are now. No bid
is examined twice, and if none is left the award is `unawarded`. The result still names the first winner.

Each entry in the `history` has `at`, `bid` and an `event`. That's `completed`, `forfeited` with its
`reason`, or a verdict with the `parties` that were examined. Anyone can check it against the result, as
check_result.py does. But **the service can't tell whether the administrator's reason, or
a completion, is true.**

A tender that closed before awards were kept counts as `completed` if it had a winner, and otherwise as
`unawarded`.

## What's proved

The proofs trust the server library's sign-in and storage, and the machine's clock. They share three limits:
- **A firm means one account,** except where bids are excluded or capacity is counted. There it means the
  accounts that show one registration at that moment.
- **Adding up a firm's `committed` is only tested.** Whatever is proved about capacity, or about a bid that
  `lacks_capacity`, takes that total as given.
- **Where something "can" be done,** the server may still run short of memory, time or disk.

**Proved of every change that the server can make, and also checked as it runs** (`State.rules` in
src/state.stet):
- Only the administrator can record a firm or publish a tender. No firm or tender is removed.
- A deadline only ever moves later, only by the administrator, and only while the tender is open. No other
  term of a tender ever changes, and its original closing time is always the one that it was published with.
- No new deadline is more than 366 days away.
- Only the administrator can retire an account, and then only its registration can change. No new bid
  names a retired account, and it agrees to none.
- A new bid has the time when it was made. Its firms are different recorded firms, whose shares add up
  to 100, and the sender is one of them.
- Nothing in a bid changes except that a firm adds its own agreement, and only its firms can withdraw it.
- No bid is made, changed or withdrawn from closing time on, and a closed tender never reopens.
- A result is saved only once the tender's closing time has come, and never changes. Tenders close in order
  of closing time, and then of id.
- A tender gets its award as it closes, and only the administrator can change that. At most one bid holds
  the job. The history only grows, and an award that's completed or unawarded never changes.

**Proved of every result that the server can save,** but not checked again as it runs:
- It has each agreed bid on that tender once, just as it was sealed, and no others. Each firm in it has
  its own record from the register, except that a retired one has its replacement's capacity, if it has one.
- Its prices are within that tender's spread, and the target and the floor follow from them and the
  picks, by steps 3 and 4 under Closing.
- Its bids are in the order of step 5, down to the tie-break by `id`, and each has the verdict that
  steps 2, 4 and 5 give it on that tender's terms, whether it won or lost.
- So a bid that's excluded, below the floor, above the ceiling or unqualified never wins. If any others
  are left, exactly one wins, which is the first of them.
- No registration is in two bids that aren't excluded.
- Each of the winner's firms has the experience and the spare capacity for its own share.

**Proved of the code behind each action.** That a request reaches that code, and gets its answer back, is
only tested.
- Prices are drawn only once closing time has come. Closing draws once, and saves that draw. Each
  slot has a random number of its own, and if those are fair, every price in the spread is equally likely.
- Whatever has been bid, each step of closing closes the first tender in line, if that's due. The proof leaves
  out the store's own checks, the two checks under the next heading, and data that was edited outside the
  server. How soon it closes is only tested.
- Closing gives the job to the bid that won.
- A forfeit gives the job to the first waiting bid that qualifies on its accounts' present records, or to
  nobody if none does. Each bid that it examines gets an entry in the history, with those records and its
  true verdict, and is then no longer waiting.
- When a bid is given a job, each of its firms commits its share, rounded up. That fits within its present
  capacity, on top of the `committed` that the result or the history shows.
- A completion or a forfeit is taken if it names the bid that holds the job, and otherwise refused. It adds
  its own entry, and changes nothing but that tender's award.
- A tender from before awards were kept counts as completed if it had a winner, and otherwise as unawarded.
- A bid that's taken is stored with the amount, the picks, the partners and the shares that were sent.
  While the tender is open, any of its firms can withdraw it, and any that isn't retired can agree to
  it. Sealing, agreeing to or withdrawing a bid changes no other bid.
- An open tender can be put off to any later time up to 366 days away, and then has just that deadline.
  Sending the deadline that it already has changes nothing. No bid, result or other tender changes.
- A record that's taken is stored as it was sent. With `all_accounts` true, the accounts that showed the same
  registration get its new one, and no other record changes. Only with `all_accounts` false are two accounts
  that show one registration separated. Which records are refused is only tested.
- Any recorded account can be retired. That changes no bid, and returns the same record, marked as retired.
- Before closing time, a bid's amount and picks can be read only for a firm that's in it. Trying to agree
  to, withdraw, forfeit or complete someone else's sealed bid gets the same answer as if it weren't there.
  **Hiding who has bid, and with whom, is only tested.** The store's indexes hold that, and the proof
  covers nothing that's copied into an index.
- The published result has the saved terms, prices, slots, target, floor, bids and verdicts. Its
  ceiling is the target, and its `winner` is the bid that won.

## What's checked at each change, but not proved

- When a firm is given a job, its `committed` ends up within its present capacity.
- Each job counts under the registrations that its accounts show now, even after a correction.

## What's only tested

- That a firm's `committed` and its list of jobs are those of the jobs held under its registration, and
  that correcting a registration changes nothing else in a job. src/jobs_model.tests compares the server
  with a plain list of jobs.
- That requests and replies have the JSON that's described above, and that a tender's terms are stored
  as they were sent.
- That a registration can't pass to another unretired account while a tender that it could bid on is open,
  even if that's put off, and that correcting a retired record starts and ends no wait. One part is
  proved: a wait for a registration doesn't count as over while a tender that it's waiting for is open.
  Starting that wait, choosing those tenders and refusing the new account are only tested.
- That changing a password needs the old one, ends the earlier sessions and affects no other account.
- That adding an administrator shuts out the earlier ones and nobody else, even if the server crashes.
- That closing is started on time, and tried again if it fails. Also that 1,000 tenders of 10 bids each close
  within five seconds of one deadline, while a stranger or a firm keeps sending bids (test/busy_closing.py),
  and that small ones still close when memory has just become too full for a bid (slow/full_memory.py).
- That a valid bid is taken, that a firm can lead only one bid of each kind on a tender, and that its
  list has all of its bids. src/bids_model.tests compares the server with a plain list of bids.
- That the draws are even, and independent of each other, on simulated random numbers. That the real
  ones are, and can't be foreseen, rests on the system's.
- That no other reply tells a rival or the administrator whether a firm has bid, or what, even once
  it's retired. How long a reply takes is neither proved nor tested.
- The other refusals, requests that race each other or the deadline, crashes, and a full disk.
- That data from the releases before retirements and before awards opens, with its results unchanged but
  for `committed`, and no firm retired or committed. Also that tenders from before deadlines could move
  show their original closing times, and can be put off, and that an earlier release's two administrators and
  its deadline in 2072 stand.
- A full register: 1,000 firms, with 2,000 bids on one tender, and all retired before it's put off and
  closes. Also a forfeit that examines 999 bids, 100 forfeits of one job, and a correction of all
  1,000 accounts.

The data files hold sealed bids unencrypted, and the log shows which accounts have bid, so keep both
from anyone who shouldn't know. NOTES.md has the open questions and the smaller rules.
