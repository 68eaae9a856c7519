# A passing station on a single line. The loop has trap points at its east end.
#
#                            <S6        S5>    P3
#                             ____TE___________ ___ spur
#                            /               TG\
#   west --TA-- S1> --TB-- P1 ----TD----------- P2 --TH-- <S2 --TJ-- east
#                          TC <S4       S3>     TF

overlap 180

boundary west
boundary east
trap spur

track TA from west to j1 600
track TB from j1 to j2 200
points P1 in TC toe j2 normal j3 50 reverse j4 55
track TD from j3 to j5 400
track TE from j4 to j6 400
points P2 in TF toe j7 normal j5 50 reverse j8 30
points P3 in TG toe j6 normal spur 40 reverse j8 30
track TH from j7 to j9 200
track TJ from j9 to east 600

signal S1 at j1 into TB
signal S2 at j9 into TH
signal S3 at j5 into TF
signal S4 at j3 into TC
signal S5 at j6 into TG
signal S6 at j4 into TC
