CERTAIN CLASHES (in every outcome)

Rest: Semi and Final, 15 minutes short
  Semi   09:00-10:00  North  Lions vs Tigers
  Final  10:30-11:30  North  winner of Semi vs Bears
  Final starts 30 minutes after Semi's latest finish, and rest takes 45 minutes.
  For example:
  - Lions, if Lions win Semi
  - Tigers, if Tigers win Semi

POSSIBLE CLASHES (in some outcomes)

Coach: Final and Friendly, 25 minutes short
  Final     10:30-11:30  North  winner of Semi vs Bears
  Friendly  11:15-12:15  South  Hawks vs Owls
  Friendly starts 15 minutes before Final's latest finish, and the walk takes 10 minutes.
  For example:
  - Ann Lee with Lions and Hawks, if Lions win Semi

Clashes in 3 games: 1 certain, 1 possible.
