# Notes

## Open questions
SPEC.md leaves these open. Each says what the service does until the owner decides otherwise.

1. **When are the hidden prices drawn?** At closing, and without looking at the bids. Prices that
   were drawn earlier would sit in the data files, where whoever runs the server could read them and
   work out the target. The cost is that nobody can be shown beforehand that the prices are fixed:
   an operator who restores a backup from before closing gets a new draw.
2. **Must bids be hidden from whoever holds the data files too?** No route shows a sealed bid to the
   administrator, but the files hold it unencrypted.
3. **How is a partnership examined?** Its members' experience is added up, and each member needs the
   capacity for its own share. So a member with a share of 1% still brings all of its experience.
4. **Do an excluded bid's picks count?** No, or a firm could pick twice by bidding twice.
5. **What about a firm in two partnerships?** Both bids are excluded, as if it had bid alone in one.
6. **Who vouches for experience and capacity?** The administrator records them for each firm, and the
   service examines the bids by itself at closing. Nobody can overrule it, or cancel a tender.

## Rules that must always hold
1. Nobody, including the administrator, can read a tender's prices before it closes.
2. Until closing, only the firms in my bid can see it. After closing, nobody can change it.
3. Anyone can recompute the target and the floor exactly from the published prices and picks.
4. A bid below the floor, or above the ceiling, never wins.
5. The cheapest bid in between that qualifies wins, and no other does.
6. A firm that bids both alone and in a partnership has both bids excluded.
7. Nobody can put my firm in a bid, or get my bid excluded, by naming me without my agreement.
