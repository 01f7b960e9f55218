CERTAIN CLASHES (in every outcome)

Rest: P2 and P3, 15 minutes short
  P2  Sat 2027-05-01 10:45-12:00  River  Owls vs Eagles
  P3  Sat 2027-05-01 12:30-13:30  River  Eagles vs Hawks
  P3 starts 30 minutes after P2's finish, and rest takes 45 minutes.
  - Eagles, whatever the results

Rest: P3 and U12 Final, 15 minutes short
  P3         Sat 2027-05-01 12:30-13:30  River  Eagles vs Hawks
  U12 Final  Sat 2027-05-01 14:00-15:20  River  1st in U12 vs 2nd in U12
  U12 Final starts 30 minutes after P3's latest finish, and rest takes 45 minutes.
  For example:
  - Hawks, if Hawks finish 1st in U12
  - Eagles, if Eagles finish 1st in U12

Coach: U12 Final and U10 Final, 5 minutes short
  U12 Final  Sat 2027-05-01 14:00-15:20  River  1st in U12 vs 2nd in U12
  U10 Final  Sat 2027-05-01 15:30-16:30  North  Lions (winner of SF1) vs Bears (winner of SF2)
  U10 Final starts 10 minutes after U12 Final's latest finish, and the walk takes 15 minutes.
  For example:
  - Ann Lee with Hawks and Lions, if Hawks finish 1st in U12

Clashes left in 8 games: 3 certain, 0 possible.
Results entered: 3. Past clashes: 1.
