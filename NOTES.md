# Notes

## Open questions
SPEC.md leaves these open. Each says what the service does until the owner decides otherwise.

1. **When are the hidden prices drawn?** At closing, and without looking at the bids. Prices that
   were drawn earlier would sit in the data files, where whoever runs the server could read them and
   work out the target. The cost is that nobody can be shown beforehand that the prices are fixed:
   an operator who restores a backup from before closing gets a new draw.
2. **Must bids be hidden from whoever holds the data files too?** No route shows a sealed bid to the
   administrator, but the files hold it unencrypted.
4. **Do an excluded bid's picks count?** No, or a firm could pick twice by bidding twice.
5. **What about a firm in two partnerships?** Both bids are excluded, as if it had bid alone in one.
6. **Who vouches for experience and capacity?** The administrator records them for each firm, and the
   service examines the bids by itself at closing. Nobody can overrule it, or cancel a tender. But
   the administrator can edit a record until closing, and so knock out a firm that has bid, or have its
   bid win under another name. The result shows the records that were used. The alternative is to fix
   them when a bid is sealed, and then a mistake in one couldn't be corrected for that bid.
8. **Can one firm win more than it has the capacity for?** Yes. Winning uses up no capacity, until the
   administrator changes the record, so a firm with room for one job can win two that close together.
9. **When is a partnership's bid sealed, for a tie?** When it was proposed, however late its partners
   agree. So it beats an equal bid that was complete before it was.
10. **What if firms can't bid because the server is down or full?** The deadline stands. No tender, bid
    or result is removed after closing, and there's no quota on accounts or tenders. At 75% of the memory
    limit new bids get 507, and a large tender may stay `closing` until the server has more memory.

## Rules that must always hold
1. Nobody, including the administrator, can read a tender's prices before it closes.
2. Until closing, only the firms in my bid can see it. After closing, nobody can change it.
3. Anyone can recompute the target and the floor exactly from the published prices and picks.
4. A bid below the floor, or above the ceiling, never wins.
5. The cheapest bid in between that qualifies wins, and no other does.
6. A firm that bids both alone and in a partnership has both bids excluded. So no registration can
   bid on one tender from two accounts.
7. Nobody can put my firm in a bid, or get my bid excluded, by naming me without my agreement.
8. A result comes from its own tender's terms, every agreed bid as it was sealed, and each firm's own
   record. The reason that it gives a losing bid is true.
9. A bid has the time when it was made. Its firms are different recorded firms that share 100% of it.
10. No firm is removed from the register, and no bid can stop a tender from closing.
11. Only the administrator retires an account. It's permanent, and the record never changes again.
12. A retired account never gets into another bid that counts. What it sealed or agreed to earlier
    stands. Retiring it neither changes a bid nor shows whether it has one.
13. Nobody, including the administrator, can change my password without knowing it. Changing it ends all
    of my earlier sessions.
14. No bid wins unless each of its firms has the experience and the capacity for its own share.

## Other rules
- The estimate is public, and so is the register, with each firm's experience and capacity.
- A registration is up to 40 capital letters and digits, and belongs to one account at a time. An
  account gives it up when it's corrected, or when the account is retired. No other account can have it
  until every tender that was then open has reached its closing time, whether or not the firm has bid.
- An administrator's account can't be a firm. No account can be deleted.
- A wrong `password` at `POST /password` gets 403 `bad_password`. A new one gets 400 `bad_password` if
  it's under 8 characters, over 4,096 bytes, well known, or the account's name, just as at joining.
- The register holds 1,000 firms, retired ones included, and a partnership has at most 10.
- An estimate is from 10,000 to 10^13 cents, and no other amount may be over 10^14. A spread is from 1%
  to 99%, and a floor from 1% to 100%.
- A closing time is cut to whole milliseconds, and must be in the future and before the year 10000. A
  bid at that very moment is too late.
- On each tender, a firm may send one bid alone and one for a partnership. To change one, it withdraws
  it and sends another, which has a new `sealed_at` and needs its partners' agreement again.
- A bid's `sealed_at` is the machine's time, so if that's set back, a later bid can win a tie.
- A proposal that a firm sealed or agreed to before it was retired still counts, if its other partners
  agree later. One that it hadn't agreed to can never count, and its lead has to withdraw it to send another.
- A firm isn't warned that it's in two bids. They're excluded at closing.
- A firm that's asked to be a partner sees the bid's amount and picks before it agrees.
- A proposal that isn't fully agreed by closing, or a bid that was withdrawn, is never published and
  excludes nothing.
- Firms are examined on their records at closing.
- If no bid qualifies, the result is still published, with no winner.
