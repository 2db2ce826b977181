# An adult female, collared in Värmland. The figures are made up: take yours from the data sheet.
start     2027-02-10
battery   13 Ah
reserve   15%

draw      150 uA                       # asleep
draw      4 mA for 90 min a day        # VHF beacon
position  32 mA for 75 s
transmit  350 mA for 40 s after 7 positions
release   500 mA for 3 s

cold      Nov 10%
cold      Dec to Feb 25%
cold      Mar 12.5%

schedule  usual   every 4 h
schedule  winter  every 1 h     from Feb 15 to Apr 15
schedule  denning every 30 min  from 2027-06-01 to 2027-06-30
