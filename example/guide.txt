Series: Harbour Lights
Also: Harbor Lights

Season 1
1    2019-03-04  The Arrival
2    2019-03-11  Low Tide
3    2019-04-03  The Lighthouse Keeper's Daughter
4-5  2019-04-10  The Storm

# Season 2 is missing, so the count of running numbers needs a new start.
Season 3
1  #101  2021-01-04  Homecoming
2        2021-01-11  Salvage

Specials
1  2019-12-25  A Harbour Christmas
