# Two age groups share three fields and two coaches.
fields: North, South, River
walk North, South: 5
walk: 15

teams: Lions, Tigers, Bears, Wolves
teams: Hawks, Owls, Eagles

coach Ann Lee: Lions, Hawks
coach Bob Ruiz: Wolves, Owls

day: 2027-05-01

# Under 12s play a pool, and then a final that may go to extra time.
length: 60
extra: 0
rest: 45
pool U12: Hawks, Owls, Eagles
game P1: 08:00, River, Hawks vs Owls, pool U12
game P2: 10:45, River, Owls vs Eagles, pool U12
game P3: 12:30, River, Eagles vs Hawks, pool U12
extra: 20
game U12 Final: 14:00, River, 1st in U12 vs 2nd in U12

# Under 10s play a knockout, with penalties after a draw.
length: 50
extra: 10
rest: 60
game SF1: 09:15, North, Lions vs Tigers
game SF2: 09:15, South, Bears vs Wolves
game U10 Bronze: 11:15, South, loser of SF1 vs loser of SF2
game U10 Final: 15:30, North, winner of SF1 vs winner of SF2
