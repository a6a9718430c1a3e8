# Reviews

## 2027-01-09, at 8746ab4
I found two bugs in the built server, and changed no code.

### Bug 1: Mending a typo after an account was replaced lets its firm win past its capacity
**Input.** Both tenders have an estimate of 1,000,000, `min_experience` 500 and `min_capacity` 800. Each
firm has experience 900 and capacity 1,000.
1. Ann is recorded as `R1010`, a typo for `R1001` that nobody has noticed. She wins tender A.
2. With no tender open, her account is retired. Her new one is recorded under the same `R1010`, as
   README.md says, and shows `committed` 800.
3. The administrator notices the typo, and corrects the new account to `R1001`.
4. On tender B, her new account seals 930,000, and Bob 950,000.

**Right answer.** Ann `lacks_capacity` on B, and Bob has `won`. NOTES.md says that "mending a typo frees
nothing", which is question 12 as the owner accepted it. Rule 15 says that no firm is given a job past its
capacity, and that replacing an account frees nothing.

**What it did.** Step 3 got 200, with `committed` 0 and no warning, and her list of jobs became empty. Ann
`won` B while A was still `held`, so she holds 1,600 on a capacity of 1,000. Correcting the old account
too gets 409 `retired`. The test "an account's jobs go with it when its registration is corrected, and no
others do" expects this drop in `committed`, so it and that sentence of NOTES.md disagree.

### Bug 2: When many tenders close together, other requests can hold their results up for minutes
**Input.** 1,000 tenders have the same `closes_at`, and 10 bids each. One more closes 5 s later, and another
stays open for hours. A stranger joins, and isn't recorded as a firm. From just before the deadline, they
keep sending a bid on the open tender, 200 to 400 times a second. Each gets 403. Disk and memory are fine.

**Right answer.** All of them close within a second or so, as they do in 0.2 to 0.3 s if the stranger's
requests are a firm's reads instead. NOTES.md allows a long wait only once the server has been full.

**What it did.** It depends on timing, so try it several times.

| Tenders, with 10 bids each | Meanwhile | Seconds until all had closed, in each run |
|-|-|-|
| 1,000 | The stranger, as above | 0.3, 0.4, 18, 126, over 240, over 300 |
| 300 | The stranger, on two connections with no pause | 0.1, 1.2, over 130, over 240 |
| 100 | The same | 3, 7, 32 |
| 1,000 | One firm seals and withdraws, about 300 times a second | 0.2, 35, 66, over 240 |
| 1,000 | The same, 46 times a second | 0.2, 0.2, 0.2, 34 |

"Over" is where I stopped waiting. After 300 s, 126 tenders were still `closing`. So was the later one, whose
result got 409 `not_closed`. The log said "an earlier tender has to close first", and a restart cleared it in
a second. With up to 50 tenders of 20 bids, the longest wait was 3 s. I saw no wrong result from this.

### Known gaps that could hurt a user, for the owner to decide
README.md or NOTES.md names each of these, and I saw each happen.
- **A mistyped year can't be undone.** A tender that was put off to 2072 refused 2027 with `not_later`. Until
  it closes, no account that's retired can be replaced (question 14), and a registration that was put on the
  wrong account can't go to its real firm. So one slip, and then a lost password, shuts a firm out for decades.
- **The administrator can steer a job.** I set the next waiting firm's capacity to 0, recorded a forfeit and
  set it back. The job went to a dearer bid, though the history does show the 0.
- **Whoever has the data files can draw again.** Restoring a copy from before closing changed the target
  from 1,009,569 to 991,181. The log also shows which accounts have bid, though not their amounts.
- **A thief keeps some power over a retired account.** After changing its password, they could still read and
  withdraw its sealed bid, and the firm couldn't.
- **A retired account's waiting bid goes by its old capacity.** A forfeit gave it a job of 800, though its
  replacement was recorded with a capacity of 100.
- **A clock that's set back can let a firm bid twice.** In a simulation, a full disk kept a tender `closing`, an
  account was replaced, and the clock went back five minutes. The tender reopened, and the firm's bid alone and
  its new account's partnership both counted.
- **With memory 75% full, a bid gets 507 and the deadline stands.** The administrator could still put it off.
- **Someone who's paging through the tenders can miss one** that's put off meanwhile.

### Tried, with no bug found
- Nine callers at once, with 21 kills and retries by idempotency key: 652 tenders, 446 new deadlines that were
  taken, 4,854 bids that counted and 350 forfeits. I checked each result and history against the replies, and
  added up each firm's `committed` again.
- Putting a tender off in its last 2 ms, with another just behind it. Backlogs of up to 8,000 tenders with no
  other writes, some of them after an outage.
- Odd dates (the years 0 and 9999, leap seconds, offsets), numbers, JSON, names, ids and cursors. Another firm's
  idempotency key, a stranger asking for a role, and `ADMIN_NAME` set to a firm's name.
- Data files that were cut short, removed, linked or replaced while in use, and two servers on one folder. Cutting
  the end off the journal after a kill loses the last change, and the log says that it dropped those bytes.
- README.md's example, and the full register in test/largest.py.

## 2027-01-09, second review, at b126de4
I looked where the review above didn't, and found no new bug in the built server. The code hasn't changed
since then, so its two bugs are still open. I didn't run them again.

### More gaps that could hurt a user, for the owner to decide
I saw each of these happen. README.md or NOTES.md allows all but the first, which neither mentions.
- **An administrator can't be removed.** A thief changed the administrator's password. Restarting with a new
  `ADMIN_NAME` added a second administrator, but no route let that one stop the first, and retiring it got 404.
  The thief logged in again and retired a firm, which can't be undone.
- **A partner can take the job for itself.** Ann and Bob had agreed on 930,000. With 50 ms left, Bob withdrew
  it and bid 929,999 alone, and won. Ann had no bid left, and the result shows no trace of theirs. She couldn't
  have kept one of her own in reserve, since both would be excluded.
- **The administrator can steer the first award too,** without seeing a bid. I set two firms' capacities to 0
  before closing and put them back afterward. A third firm won at 970,000, over 920,000 and 930,000. Another
  edit made a firm's bid win under a different name. The result does show the records that were used.
- **A typo that's retired can never be mended,** which has two effects besides bug 1.
  - An account won a job under a mistyped registration, and was retired. When the firm that really has that
    number was recorded, it began with `committed` 800, and its bid was told `lacks_capacity`.
  - An account bid alone under a typo, and was retired. Its replacement was recorded under the right number
    with no wait, and won the same tender in a partnership. Neither bid was excluded.
- **A tender that was published by mistake still gives out a job.** It can't be cancelled, and a forfeit only
  passes the job to the next bid that qualifies.
- **In a full register, a lost password shuts a firm out for good.** The retirement got 200 with no warning,
  and the replacement then got 409 `too_many_firms`.

### Tried, with no bug found
- **Upgrades.** I built four earlier releases, and opened each one's data with this one, directly and through
  those in between, after a kill and after a clean stop. Results, open bids and idempotency keys were kept.
  Each of the four refuses newer data, and leaves it whole.
- **Changes to the register.** Random corrections, retirements and replacements, among 1,051 tenders, 1,477
  forfeits and 268 restarts. Each verdict, holder, `committed` and list of jobs matched a separate model, which
  counts jobs by registration as README.md does, so it doesn't look for bug 1.
- **Requests that are held half sent** across a new password, a logout, a retirement or the deadline. All were
  refused. Also odd names and passwords, and another firm's cursor.
- **Secrecy.** Account ids, headers and refusals showed nothing about others' bids, and nor did the median time
  to name a rival as a partner. In 4,000 real draws, across restarts, prices were even and uncorrelated.
- **Crowding others out at a deadline,** by wrong passwords, large reads, 900 stalled connections, or filling a
  128 MB server with one firm's idempotency keys. Rivals' bids were still taken. The worst was an 8 s login.
- **Storage.** Eight kills while the journal was being rewritten, writes that fail across a deadline and then
  work again, and a shutdown or a pause during a last-second rush. No acknowledged bid was lost.
- **Size.** 1,000 forfeits of one job, correcting a firm that holds 20,000 jobs, and paging through 450
  tenders that share three closing times.
