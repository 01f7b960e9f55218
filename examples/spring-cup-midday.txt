# Add these lines to spring-cup.txt to see it halfway through.
now: 2027-05-01 12:25
winner SF1: Lions
winner SF2: Bears
ended P2: 12:00
standings U12: ?, ?, Owls
