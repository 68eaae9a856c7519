# Two lines that run east, with a crossover, 101, and then a double slip, whose halves are 102 and
# 103. The slip is four sets of points and a crossing, all in section TX.
#
#                     TB                         TX
#   w1 --TA-- S1> -- P1 -----TC-- S3> -- W1 ----------- E1 --TD-- e1
#                      \                    \___   ___/
#                       \                    ___ X ___
#                        \                  /         \
#   w2 --TE-- S2> ------- P2 --TG-- S4> -- W2 --------- E2 --TH-- e2
#                         TF

overlap 100

boundary w1
boundary w2
exit e1
exit e2

track TA from w1 to a1 300
track TE from w2 to a2 300

points P1 in TB toe a1 normal b1 40 reverse m 45
points P2 in TF toe b2 normal a2 40 reverse m 45
coupled 101 P1 P2

track TC from b1 to c1 300
track TG from b2 to c2 300

points W1 in TX toe c1 normal s1 20 reverse x1 10
points W2 in TX toe c2 normal x2 10 reverse s2 20
crossing TX from x1 to x4 20 and x2 to x3 20
points E1 in TX toe d1 normal s1 20 reverse x3 10
points E2 in TX toe d2 normal x4 10 reverse s2 20
coupled 102 W1 W2
coupled 103 E1 E2

track TD from d1 to e1 300
track TH from d2 to e2 300

signal S1 at a1 into TB
signal S2 at a2 into TF
signal S3 at c1 into TX
signal S4 at c2 into TX
