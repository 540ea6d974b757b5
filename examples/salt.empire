# A tax goes out just before the snow. The Empress softens it, and then takes it back, while the
# first letters are still on the road.

empire The Salt Dominion, seed 7, garbles 3%

season Harvest, lasts 24 days
season Frost, lasts 36 days
season Thaw, lasts 30 days
season Highsun, lasts 40 days

town Aurel, in Crownlands, at 500 360, garbles 0%
town Tessaly, in Crownlands, at 390 290
town Corve, in Crownlands, at 580 250
town Vellin, in Crownlands, at 610 450
town Orm, in Westmarch, at 280 370, garbles 30%
town Kesh, in Westmarch, at 140 300
town Dunmere, in Westmarch, at 130 460
town Harrow Gate, in Westmarch, at 250 170
town Skarn, in High Fells, at 460 110
town Ulvik, in High Fells, at 600 20
town Eyrie, in High Fells, at 750 80
town Pell, in Amber Coast, at 720 550
town Sarn, in Amber Coast, at 750 360, garbles 20%
town Lyth, in Amber Coast, at 860 220
town Mirefoot, in Reedlands, at 400 500, garbles 20%
town Eelgate, in Reedlands, at 490 630
town Sedge, in Reedlands, at 270 630
town Gullhaven, in Outer Isles, at 1010 660
town Last Light, in Outer Isles, at 1100 420

road Aurel - Tessaly, takes 2 days
road Aurel - Corve, takes 3 days
road Aurel - Vellin, takes 2 days
road Aurel - Mirefoot, takes 4 days
road Tessaly - Orm, takes 3 days
road Tessaly - Harrow Gate, takes 6 days
road Orm - Kesh, takes 3 days
road Orm - Dunmere, takes 5 days
road Kesh - Harrow Gate, takes 3 days
road Corve - Skarn, takes 9 days
road Skarn - Ulvik, takes 5 days
road Ulvik - Eyrie, takes 4 days
road Eyrie - Lyth, takes 5 days
road Vellin - Pell, takes 3 days
road Vellin - Sarn, takes 4 days
road Sarn - Lyth, takes 4 days
road Mirefoot - Eelgate, takes 5 days
road Mirefoot - Sedge, takes 6 days
road Sedge - Dunmere, takes 6 days
road Pell - Gullhaven, takes 14 days, by sea
road Gullhaven - Last Light, takes 8 days, by sea
road Lyth - Last Light, takes 12 days, by sea

closure Snow, on Corve - Skarn, in Frost
closure Gales, on Pell - Gullhaven, in Frost
closure Floods, on Eelgate - Mirefoot - Sedge, in Thaw
closure Bandits, on Tessaly - Orm, from day 38, until day 56

courier The West Post, rides Aurel - Tessaly - Orm - Kesh - Harrow Gate, every 4 days
courier The Wool Cart, rides Tessaly - Harrow Gate, every 30 days, from day 18, speed 60%
courier The Fell Runner, rides Aurel - Corve - Skarn - Ulvik - Eyrie, every 16 days
courier The Amber Post, rides Aurel - Vellin - Sarn - Lyth, every 5 days
courier The Harbor Rider, rides Vellin - Pell, every 3 days
courier The Reed Punt, sails Aurel - Mirefoot - Eelgate, every 9 days, from day 5
courier The Tinker, rides Orm - Dunmere - Sedge - Mirefoot, every 14 days, from day 13
courier The Ulvik Sledge, rides Eyrie - Ulvik - Skarn, every 10 days, from day 9
courier The Packet Heron, sails Pell - Gullhaven - Last Light, every 24 days, from day 17
courier The Herald, rides Aurel - Vellin - Sarn - Lyth - Eyrie - Ulvik - Skarn, on day 42, speed 200%, one way, carries Salt Repeal
courier The Cutter Swift, sails Lyth - Last Light - Gullhaven, on day 48, speed 150%, one way

decree Salt Tax, from Aurel, on day 2
  rate: Every house shall pay three measures of salt.
  due: It is due before the first day of Thaw.
  mercy: Widows shall not be taxed.

decree Salt Relief, from Aurel, on day 22, amends Salt Tax
  rate: Every house shall pay two measures of salt.

decree Salt Repeal, from Aurel, on day 42, cancels Salt Tax
  debtors: Those jailed for the tax are to be freed.

decree The Muster, from Harrow Gate, on day 6
  levy: Each town shall send forty men to the north wall.

decree The Stand-Down, from Aurel, on day 30, cancels The Muster
  marshal: The Marshal who called the muster is exiled.

confuse taxed - waxed

character Mira, in Aurel
character Tam, in Skarn
character Brother Ivo, in Kesh
character Una, in Aurel

journey Mira, rides Aurel - Corve - Skarn, on day 18
journey Brother Ivo, rides Kesh - Orm - Dunmere - Sedge - Mirefoot - Aurel, on day 20, speed 50%
journey Una, rides Aurel - Vellin - Pell - Gullhaven, on day 44
journey Tam, rides Skarn - Corve - Aurel, on day 70

scene The Leave-Taking, in Aurel, on day 18, with Mira, with Una, mentions Salt Tax
scene The Inn, in Skarn, on day 66, with Tam, with Mira, mentions Salt Tax, mentions Salt Relief
scene The Audience, in Aurel, on day 82, with Brother Ivo, with Tam, with Una, mentions The Muster
