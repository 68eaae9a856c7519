# station.table with some slips in it, to show what a report looks like.

route 1M from S1 to S3
  clear TB TC TD  TF
  lock  P1=normal P2=normal
  hold  S6
  bar   1L 1T 2M 2L 4W 6W

# Into the loop, with the overlap in the trap.
route 1L from S1 to S5
  clear TB TC TE  TG
  lock  P1=reverse P3=normal P2=normal
  hold  S4
  bar   1M 1T 2M 2L 4W 5E 6W

# Into the loop, with the overlap on the main line, so that 5E can be set ahead of it.
route 1T from S1 to S5
  clear TB TC TE  TG TF TH
  lock  P1=reverse P3=reverse P2=reverse
  hold  S3 S4
  bar   1M 1L 2M 2L 3E 4W 6W

route 2M from S2 to S4
  clear TH TF TD  TC TB
  lock  P2=normal P1=normal P3=normal
  hold  S6
  bar   1M 1L 1T 2L 3E 5E 6W

route 2L from S2 to S6
  clear TH TF TG TE  TC TB
  lock  P2=reverse P3=reverse P1=reverse
  hold  S3 S4
  bar   1M 1L 1T 2M 3E 4W 5E

route 3E from S3 to east
  clear TF TH TJ
  lock  P2=normal P3=normal
  bar   1T 2M 2L 5E

route 4W from S4 to west
  clear TC TB TA
  lock  P1=normal
  hold  S6
  bar   1M 1L 1T 2L 6W

route 5E from S5 to east
  clear TG TF TH TJ
  lock  P3=reverse P2=reverse
  hold  S3
  bar   1M 1L 2M 2L 3E

route 6W from S6 to west
  clear TC TB TA
  lock  P1=normal
  hold  S44
  bar   1M 1L 1T 2M 4W
