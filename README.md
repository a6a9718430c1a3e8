# The Price Nobody Knows

This is an HTTP service for running building tenders. It's for a buyer who fears both a leaked target
price and a bid that's too cheap to deliver.

Each firm seals an amount, and picks two of 15 numbered slots. At closing, the service draws a price for each
slot, and averages the four most-picked into a target, which sets a ceiling and a floor. The cheapest bid
in between wins, if its firms have the experience and the capacity. The prices don't exist until
closing, so before then no insider has a number to leak.

## Running a tender

Build the server, and start it with a name and a first password for its administrator:

    stet build
    ADMIN_NAME=chair ADMIN_PASSWORD='a long password' tmp/main

It listens on `HOST` and `PORT` (127.0.0.1:8080), and keeps its data in the folder `DATA` (data/).
**The data files hold sealed bids unencrypted, and the log shows which accounts have bid,** so keep both
from anyone who shouldn't know.

Then run this in another shell, from the same folder. It needs curl 7.82, Python 3.11 and GNU date.

```sh
api() { curl -sw '\n' -X "$1" "127.0.0.1:8080$2" ${3:+--json "$3"} ${4:+-H "Authorization: Bearer $4"}; }
field() { python3 -c "import json, sys; print(json.load(sys.stdin)['$1'])"; }

# Ann opens an account, and the administrator records her firm, which lets her bid.
admin=$(api POST /login '{"name": "chair", "password": "a long password"}' | field token)
ann=$(api POST /join '{"name": "ann", "password": "another password"}')
api PUT /firms/$(echo "$ann" | field id) '{"name": "Ann Roofing", "registration": "R1001",
  "experience": 9000000, "capacity": 6000000}' $admin

# The administrator publishes a tender that closes in five seconds, and Ann bids on it.
tender=$(api POST /tenders '{"title": "A new roof", "estimate": 5000000, "min_experience": 5000000,
  "min_capacity": 5000000, "closes_at": "'$(date -u -d '5 seconds' +%FT%TZ)'"}' $admin | field id)
api POST /tenders/$tender/bids '{"amount": 4600000, "picks": [3, 11]}' $(echo "$ann" | field token)

# It closes by itself. Anyone can read that Ann has won, and check it.
sleep 6
api GET /tenders/$tender/result | tee tmp/result.json
python3 check_result.py tmp/result.json
```

A firm's `registration` is its official company number. Its `experience` is the value of its completed work,
and its `capacity` is the value that it can take on. Accounts that show one registration are one firm.

## How the winner is chosen

Tenders close in order of `closes_at`, and then of id.

1. Each slot gets a random price within `spread_percent` of the estimate. Slot 1's is listed first.
2. If a firm is in more than one bid, all of those are `excluded`, and their picks don't count.
3. The four most-picked slots are chosen. A tie goes to the lower number, even at no picks.
4. The target is their mean, rounded down to a cent, and it's also the ceiling. The floor is
   `floor_percent` of it, rounded up. A bid outside is `below_floor` or `above_ceiling`, and one that
   equals either is inside.
5. The rest are examined from the cheapest up, and equal ones by `sealed_at` and then `id`. A bid
   `lacks_experience` if any of its firms has less than its share of `min_experience`, with no rounding.
   Otherwise it `lacks_capacity` if any firm's `capacity`, less what it has already `committed`, is under its
   share of `min_capacity`. The first that lacks neither has `won`, and those after it are `not_examined`.

The result is published even if nobody wins, and check_result.py repeats steps 2 to 5 from it. But a result
doesn't show registrations, so where two of its accounts had the same one, checking it also takes the
register as it was at closing.

## After the award

The winning bid holds the job, and each of its firms commits its share of `min_capacity`, rounded up to a
cent. The administrator frees that by recording a completion or a forfeit. Both have to name the bid that
holds the job right then (409 `not_held`), so a repeat never strikes out a second firm.

At a forfeit, step 5 goes on through the `not_examined` bids, on the records and commitments as they are now.
If none qualifies, the job is `unawarded`. The result still names the first winner, and the award's `history`
shows what has happened since. check_result.py can check that too, but **the service can't tell whether the
administrator's reason, or a completion, is true.**

## Routes

Bodies are JSON, money is in whole cents, and times are RFC 3339. A refusal has an `error` code and a
`message`. A list takes `?limit=` (1 to 200) and `?from=`, which is the previous page's `next`.

| Route | Who | What it does |
|-|-|-|
| `POST /join`, `POST /login` | Anyone | Takes `name` and `password`, and returns the account's `id` and a bearer `token` |
| `POST /logout` | Signed in | Ends the session |
| `POST /password` | Signed in | Takes `password` and `new_password`, ends all your sessions, and logs you in again |
| `PUT /firms/:id` | Administrator | Records or edits an account's `name`, `registration`, `experience` and `capacity` |
| `PUT /firms/:id/retirement` | Administrator | Retires an account for good, and returns its record |
| `GET /firms`, `GET /firms/:id` | Anyone | Shows the register, with each record's `retired` and `committed` |
| `GET /firms/:id/jobs` | Anyone | Lists the `jobs` that a firm holds, each with its `tender`, `bid` and `committed` |
| `POST /tenders` | Administrator | Takes `title`, `estimate`, `min_experience`, `min_capacity` and `closes_at`, and optionally `description`, `spread_percent` (2) and `floor_percent` (88) |
| `PUT /tenders/:id/deadline` | Administrator | Takes a later `closes_at` for an open tender, and returns the tender |
| `GET /tenders`, `GET /tenders/:id` | Anyone | Shows the terms, the `original_closes_at`, and a `status` of `open`, `closing` or `closed` |
| `POST /tenders/:tender/bids` | A firm | Seals an `amount` and two `picks` from 1 to 15. A partnership adds `partners`, as in `[{"firm": ID, "share": 40}]`, and the sender has the rest of the 100% |
| `GET /tenders/:tender/bids` | Signed in | Lists the bids that name your account |
| `PUT /tenders/:tender/bids/:id/agreement` | A partner | Agrees to a bid, which counts only once all its partners have |
| `DELETE /tenders/:tender/bids/:id` | A firm in the bid | Withdraws or declines it |
| `GET /tenders/:tender/result` | Anyone, after closing | Shows the `terms`, `prices`, `chosen_slots`, `target`, `ceiling`, `floor`, `winner` (a bid's id, or null), and the `bids` with their picks, `parties` and `verdict` |
| `GET /tenders/:tender/award` | Anyone, after closing | Shows a `status` of `held`, `completed` or `unawarded`, its `bid` (or null), and the `history`. Each entry has `at`, `bid` and an `event`, which is `completed`, `forfeited` with its `reason`, or a verdict with its `parties` |
| `POST /tenders/:tender/award/completion` | Administrator | Takes the holder's `bid`, and returns the award |
| `POST /tenders/:tender/award/forfeit` | Administrator | Takes the holder's `bid` and a `reason` of up to 2,000 bytes, and returns the award |
| `GET /healthz` | Anyone | Says whether the server is ready |

## When something goes wrong

NOTES.md has the smaller rules for each of these, and the service's other limits.

### A tender needs more time
The administrator can put off an open tender any number of times, and its bids stand. There and at
publishing, a closing time can be at most 366 days away. **A nearer slip can't be undone,** and until that
tender's closing time, no account that's retired can be replaced.

### A firm loses its password
Nobody can reset it, since they could then read the firm's sealed bids. So the account is replaced:

1. The administrator retires the old account, which can then enter no more bids. Its earlier bids stand, and are
   examined on its name and experience, so correct those first if they're wrong.
2. The firm joins under a new name.
3. The administrator records the new account under the same registration. That gets 409
   `registration_reserved` until every tender that was open at the retirement has reached its closing time,
   however far it's put off.

The firm keeps its jobs, so this frees no capacity. The old account's bids use the new one's capacity.

### A registration has a typo
**A typo that nobody corrects goes unnoticed.** A firm that's recorded under two registrations can get two bids
to count, and has its capacity twice. `PUT /firms/:id` corrects one, even in a retired record, and the
account's jobs follow it. If other accounts show the mistyped registration, send `all_accounts` as true to
correct them all, or as false to correct only this one.

### The administrator's password is lost or stolen
Start the server with a new `ADMIN_NAME` and its `ADMIN_PASSWORD`. That shuts out every earlier administrator
for good, and what they recorded stands. A name that any account has already changes nothing, not even its
password. **So log in under the new name to check,** since anyone could have joined under it first.

## Data from earlier releases

It opens as it is, and no result is ever worked out again. So an old result may have added the partners'
experience up in step 5, or show `committed` as 0. A tender that closed before awards were kept counts as
`completed` if it had a winner, and otherwise as `unawarded`. An old deadline stands, however far off it is,
and if there were two administrators, both work until a start adds another.

## What's proved

The proofs trust the server library's sign-in and storage, and the machine's clock. They have four limits:
- They cover the stored data, and the code that decides what's described below. That a request reaches that
  code, and gets its answer back, is only tested.
- A firm means one account, except where bids are excluded or capacity is counted.
- **Adding up a firm's `committed` is only tested.** Whatever is proved about capacity takes that total as given.
- Where something "can" be done, the server may still run short of memory, time or disk.

**Prices.** They're drawn once, only after closing time has come, and that draw is the one that's saved. Each is
within the spread, and has a random number of its own. If those are fair, every price is equally likely.

**Secrecy.** Before closing time, a bid's amount and picks can be read only for a firm that's in it. Trying to act
on someone else's sealed bid gets the same answer as if it weren't there. **Hiding who has bid, and with whom,
is only tested,** since the store's indexes hold that, and the proof doesn't cover them.

**Bids.** A bid that's taken is stored as it was sent, with the time. Its firms are different recorded firms,
including the sender, whose shares add up to 100. While the tender is open, any of them can withdraw it or,
unless it's retired, add its own agreement. Nothing else changes a bid, and from closing time on nothing does.
No new bid names a retired account.

**Results.** A result has each agreed bid once, as it was sealed, and no others. Each firm has its own record,
except that a retired one has its replacement's capacity. The target, floor, order and verdicts follow steps 2
to 5, on that tender's terms. So a bid that's excluded, out of range or unqualified never wins, and if any others
are left, the first of them does. What's published is what was saved, and that never changes.

**Closing.** Tenders close in order, never early, and for good. Whatever has been bid, each turn at closing
closes the first in line, if that's due. That proof leaves out the store's own checks, the two checks below,
and data that was edited outside the server.

**Jobs.** Closing gives the job to the winner, and a forfeit gives it to the first waiting bid that qualifies,
if there is one. Each bid that a forfeit examines gets its true verdict in the history, and stops waiting. The
holder's firms commit their shares, which fit their spare capacity when they get the job. Only the administrator
can record a completion or a forfeit, which is taken just if it names the holder, and changes only that award.
The history only grows, and an award that's completed or unawarded never changes.

**Tenders.** Only the administrator publishes one, and it's never removed. Its terms and original closing time
never change, except that the administrator can put it off while it's open. That changes nothing else, and no
new deadline is more than 366 days away.

**The register.** Only the administrator changes it, and no record is removed. A record that's taken is stored as
it was sent. `all_accounts` true changes only the registration in the firm's other accounts, and only false
separates them. Any recorded account can be retired, which changes no bid, and then only its registration can
change. A wait for a registration isn't over while a tender that it's waiting for is open.

## What's checked, but not proved

The server refuses any change that would break one of these two:
- When a firm is given a job, its `committed` ends up within its present capacity.
- Each job counts under the registrations that its accounts show now, even after a correction.

## What's only tested

Tests cover these, but no proof does:
- A firm's `committed` and its lists of jobs and bids, which are compared with plain models of the service.
- Which records and new bids are refused, including starting a wait for a registration and enforcing it.
- The JSON of requests and replies, and that a tender's terms are stored as they were sent.
- Changing a password, and replacing the administrator.
- That no other reply tells a rival or the administrator whether a firm has bid. How long a reply takes is
  neither proved nor tested.
- That the draws are even and independent, on simulated random numbers. The real ones are the system's.
- That closing starts on time and is tried again if it fails, and that 1,000 tenders of 10 bids each close within
  five seconds while more bids arrive.
- Races, crashes, a full disk, nearly full memory, data from earlier releases, and a full register of 1,000 firms
  with 2,000 bids on one tender.
