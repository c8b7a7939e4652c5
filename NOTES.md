# Notes

## Open questions
- SPEC.md says that every occupied floor pays once each month, and also that tenants pay only while
  their floor feels steady. What does a queasy tenant owe? Here both hold: rent falls due on the
  1st, a queasy tenant holds it back until the floor feels steady, and one who has had no steady
  moment by the month's end leaves without paying.
- SPEC.md gives no ending. Here a game is one storm season, and the aim is to finish it with a full
  tower.

## Rules that must always hold
1. My tower and the ghost always get the same gusts, and only the pendulum sets them apart.
2. Tenants leave only because of the motion recorded on their own floor.
3. Everyone who leaves gives one notice, and it names the storm that did most to make them sick.
4. Each occupied floor pays its rent once a month, in whole coins, and only while it feels steady.
5. I pay just the price shown, never go into debt, and lose nothing when a purchase is refused.
6. Tuning matters: a tuned pendulum calms the tower, and every floor or brace changes its rhythm.
