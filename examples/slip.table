# The control table for slip.layout. The points of the slip can't protect a way through it, so
# each row holds the signal on the other line.

# The overlaps fork in the slip, and these three rows choose to keep to the same line.
route 1A from S1 to S3
  clear TB TC  TX TD
  lock  101=normal 102=normal 103=normal
  hold  S4
  bar   1B 2A 3B 4A 4B

route 1B from S1 to S4
  clear TB TF TG  TX TH
  lock  101=reverse 102=reverse 103=reverse
  hold  S2 S3
  bar   1A 2A 3A 3B 4A

route 2A from S2 to S4
  clear TF TG  TX TH
  lock  101=normal 102=reverse 103=reverse
  hold  S3
  bar   1A 1B 3A 3B 4A

route 3A from S3 to e1
  clear TX TD
  lock  102=normal 103=normal
  hold  S4
  bar   1B 2A 3B 4A 4B

route 3B from S3 to e2
  clear TX TH
  lock  102=reverse 103=normal
  hold  S4
  bar   1A 1B 2A 3A 4A 4B

route 4A from S4 to e1
  clear TX TD
  lock  102=normal 103=reverse
  hold  S3
  bar   1A 1B 2A 3A 3B 4B

route 4B from S4 to e2
  clear TX TH
  lock  102=reverse 103=reverse
  hold  S3
  bar   1A 3A 3B 4A
