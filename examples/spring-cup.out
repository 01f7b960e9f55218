CERTAIN CLASHES (in every outcome)

Rest: P3 and U12 Final, 15 minutes short
  P3         Sat 2027-05-01 12:30-13:30  River  Eagles vs Hawks
  U12 Final  Sat 2027-05-01 14:00-15:20  River  1st in U12 vs 2nd in U12
  U12 Final starts 30 minutes after P3's latest finish, and rest takes 45 minutes.
  For example:
  - Hawks, if Hawks finish 1st in U12
  - Eagles, if Eagles finish 1st in U12

POSSIBLE CLASHES (in some outcomes)

Coach: P2 and U10 Bronze, 45 minutes short
  P2          Sat 2027-05-01 10:45-11:45  River  Owls vs Eagles
  U10 Bronze  Sat 2027-05-01 11:15-12:15  South  loser of SF1 vs loser of SF2
  U10 Bronze starts 30 minutes before P2's latest finish, and the walk takes 15 minutes.
  For example:
  - Bob Ruiz with Owls and Wolves, if Wolves lose SF2

Coach: U12 Final and U10 Final, 5 minutes short
  U12 Final  Sat 2027-05-01 14:00-15:20  River  1st in U12 vs 2nd in U12
  U10 Final  Sat 2027-05-01 15:30-16:30  North  winner of SF1 vs winner of SF2
  U10 Final starts 10 minutes after U12 Final's latest finish, and the walk takes 15 minutes.
  For example:
  - Ann Lee with Hawks and Lions, if Hawks finish 1st in U12 and Lions win SF1
  - Bob Ruiz with Owls and Wolves, if Owls finish 1st in U12 and Wolves win SF2

Clashes in 8 games: 1 certain, 2 possible.
