// Layouts that several modules' tests share.

pub const station: Str = embed "../examples/station.layout"

// Two ways from S1 to S2, with no signal on either.
pub const two_ways = """
  overlap 100
  boundary w
  exit e
  points P1 in A toe w normal a 40 reverse b 40
  track B from a to c 300
  track C from b to d 300
  points P2 in D toe f normal c 40 reverse d 40
  track E from f to e 100
  signal S1 at w into A
  signal S2 at f into E

  """

// A line that turns back on itself, with no signal in the loop.
pub const balloon = """
  overlap 100
  boundary w
  track A from w to a 200
  points P in B toe a normal b 40 reverse c 40
  track C from b to d 300
  track D from d to c 300
  signal S1 at w into A

  """
