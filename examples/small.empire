town Aurel, in Crownlands
town Orm, in Westmarch, garbles 50%
town Kesh, in Westmarch

road Aurel - Orm, takes 3 days
road Orm - Kesh, takes 4 days
road Aurel - Kesh, takes 6 days
closure Floods, on Aurel - Kesh, from day 4, until day 30

courier The Post, rides Aurel - Kesh, every 7 days
courier The Herald, rides Aurel - Orm - Kesh, on day 10

decree Salt Tax, from Aurel, on day 1
  rate: Every house shall pay three measures of salt.
decree Repeal, from Aurel, on day 10, cancels Salt Tax
  debtors: Those jailed for the tax are to be freed.
