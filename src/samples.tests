// Layouts and helpers that several modules' tests share.
import ./layout
import ./plans { Plan }
import ./report
import ./routes { Route }
import ./source { Rejected }
import ./surveys { Survey }

pub fn survey_of(text: Str) -> Survey { surveys.survey(layout.parse(text)) }
pub fn titles(text: Str) -> List<Text> { survey_of(text).routes.map(route => copy route.title) }

// The gaps, as a report words them.
pub fn gap_lines(survey: Survey) -> List<Text> {
  report.gap_list(survey.gaps).lines().filter_map(line => copy line.strip_prefix("  "))
}

pub fn route_of(text: Str, title: Str) -> Route {
  survey_of(text).routes.first_where(each => each.title == title) else panic("no such route")
}

pub fn plans_of(text: Str, title: Str) -> List<Plan> {
  route = route_of(text, title)
  route.forks.map(fork => plans.plan(route, fork))
}

// The errors that a reader finds, one to a line.
pub fn errors_of(parse: fn() -> Int fails Rejected) -> Text {
  _ = parse() catch rejected {
    return rejected.errors.map(each => "{each.line else 0}: {each.message}").join("\n")
  }

  ""
}

pub const station: Str = embed "../examples/station.layout"
pub const station_table: Str = embed "../examples/station.table"

// One section, with one route over it.
pub const plain_line = "overlap 0\nboundary w\nexit e\ntrack A from w to e 9\nsignal S at w into A"

// A circle of track, whose one route ends at the signal where it began.
pub const ring = "overlap 0\ntrack A from a to b 9\ntrack B from b to a 9\nsignal S at a into A"

// Two ways from S1 to S2, with no signal on either.
pub const two_ways = """
  overlap 100
  boundary w
  exit e
  points P1 in A toe w normal a 40 reverse b 40
  track B from a to c 300
  track C from b to d 300
  points P2 in D toe f normal c 40 reverse d 40
  track E from f to e 100
  signal S1 at w into A
  signal S2 at f into E

  """

// A line that turns back on itself, with no signal in the loop.
pub const balloon = """
  overlap 100
  boundary w
  track A from w to a 200
  points P in B toe a normal b 40 reverse c 40
  track C from b to d 300
  track D from d to c 300
  signal S1 at w into A

  """

// Two lines with a scissors crossover between them, and a signal at each corner.
//
//   aw -- SA> -- A1 ----AM---- A2 -- <SC -- ae
//                     \  X  /
//                     /     \
//   bw -- SB> -- B1 ----BM---- B2 -- <SD -- be
pub const scissors = """
  overlap 0
  boundary aw
  boundary ae
  boundary bw
  boundary be
  points A1 in TA1 toe aw normal a1 30 reverse x1 30
  track AM from a1 to a2 40
  points A2 in TA2 toe ae normal a2 30 reverse x2 30
  points B1 in TB1 toe bw normal b1 30 reverse x3 30
  track BM from b1 to b2 40
  points B2 in TB2 toe be normal b2 30 reverse x4 30
  crossing X from x1 to x4 45 and x3 to x2 45
  signal SA at aw into TA1
  signal SB at bw into TB1
  signal SC at ae into TA2
  signal SD at be into TB2

  """

// Two lines that run east, with a crossover from the first to the second.
pub const crossover = """
  overlap 100
  boundary w1
  boundary w2
  exit e1
  exit e2
  track A1 from w1 to a1 300
  track A2 from w2 to a2 300
  points P1 in X1 toe a1 normal b1 40 reverse m 45
  points P2 in X2 toe b2 normal a2 40 reverse m 45
  track B1 from b1 to e1 300
  track B2 from b2 to e2 300
  signal S1 at a1 into X1
  signal S2 at a2 into X2
  coupled 101 P1 P2

  """

// S1's route takes P1 normal. Beyond S3, one way takes P3 reverse, which is in the same group.
//
//                  _ e3                 ____E____ e2
//                 /                    /
//   w1 -- S1> -- P1 --B-- S3> --C-- P2 __
//                                        \
//   w2 ---------------------------- S2> -- P3 --D-- e1
pub const junction = """
  overlap 100
  boundary w1
  boundary w2
  exit e1
  exit e2
  track A1 from w1 to a1 300
  track A2 from w2 to a2 300
  exit e3
  points P1 in X1 toe a1 normal b 40 reverse e3 45
  track B from b to c 300
  track C from c to d 10
  points P2 in X2 toe d normal g 40 reverse h 45
  points P3 in X3 toe f normal a2 40 reverse g 45
  track D from f to e1 300
  track E from h to e2 300
  signal S1 at a1 into X1
  signal S2 at a2 into X3
  signal S3 at c into C
  coupled 101 P1 P3

  """

// Two lines that run east and cross at a double slip, each half of which is a group.
pub const double_slip = """
  overlap 100
  boundary w1
  boundary w2
  exit e1
  exit e2
  track A1 from w1 to a1 300
  track A2 from w2 to a2 300
  points W1 in X toe a1 normal s1 20 reverse x1 10
  points W2 in X toe a2 normal x2 10 reverse s2 20
  crossing X from x1 to x4 20 and x2 to x3 20
  points E1 in X toe b1 normal s1 20 reverse x3 10
  points E2 in X toe b2 normal x4 10 reverse s2 20
  track B1 from b1 to e1 300
  track B2 from b2 to e2 300
  signal S1 at a1 into X
  signal S2 at a2 into X
  coupled 11 W1 W2
  coupled 12 E1 E2

  """

// Two sidings join a line. Their trap points are one group, so that one is open when the other is
// shut.
pub const two_sidings = """
  overlap 100
  boundary w
  buffer y1
  buffer y2
  trap z1
  trap z2
  exit e
  track A from w to a 300
  points Q1 in X1 toe b normal a 40 reverse m1 45
  points Q2 in X2 toe c normal b 40 reverse m2 45
  track B from c to e 300
  track Y1 from y1 to k1 200
  track Y2 from y2 to k2 200
  points P1 in Z1 toe k1 normal z1 20 reverse m1 20
  points P2 in Z2 toe k2 normal m2 20 reverse z2 20
  signal S1 at a into X1
  signal S2 at k1 into Z1
  signal S3 at k2 into Z2
  coupled 101 P1 P2

  """

// The overlap of S1 to S3 is N. P2 leads to that route's side by L, and head-on into N.
//
//                    _________L_________
//                   /                   \
//   w --A-- S1> -- P1 --M-- S3> ---N--- P2 -- <S2 --E-- e
pub const passing_loop = """
  overlap 100
  boundary w
  boundary e
  track A from w to a 300
  points P1 in X toe a normal b 40 reverse c 40
  track M from b to d 400
  track N from d to f 150
  track L from c to g 550
  points P2 in Y toe h normal f 40 reverse g 40
  track E from h to e 300
  signal S1 at a into X
  signal S3 at d into N
  signal S2 at h into Y

  """

// Trailing catch points, whose reverse leg leads to a trap over R1 and R2.
pub const run_off = """
  overlap 100
  boundary w
  exit e
  trap z
  track A from w to a 300
  points P in X toe b normal a 40 reverse c 40
  track R1 from c to d 20
  track R2 from d to z 20
  track B from b to e 300
  signal S1 at a into X

  """

// The overlap of S1 to S2 forks at P, and each way has a route from S2.
pub const forked_line = """
  overlap 100
  boundary w
  exit e1
  exit e2
  track A from w to a 300
  track B from a to b 300
  points P in X toe b normal c 40 reverse d 40
  track C from c to e1 300
  track D from d to e2 300
  signal S1 at a into B
  signal S2 at b into X

  """
