fields: North, South
walk: 10
teams: Lions, Tigers, Bears, Hawks, Owls
coach Ann Lee: Lions, Hawks
length: 50
extra: 10
rest: 45
game Semi: 09:00, North, Lions vs Tigers
game Final: 10:30, North, winner of Semi vs Bears
game Friendly: 11:15, South, Hawks vs Owls
