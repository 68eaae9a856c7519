Route S1 to S3: TB TC TD with P1=normal
  overlap: TF TH with P2=normal
    flank: S6 P3=normal

Route S1 to S5: TB TC TE with P1=reverse
  overlap: TG with P3=normal
    flank: S4 P2=normal
  overlap: TG TF TH with P3=reverse P2=reverse
    flank: S4 S3

Route S2 to S4: TH TF TD with P2=normal
  overlap: TC TB with P1=normal
    flank: P3=normal S6

Route S2 to S6: TH TF TG TE with P2=reverse P3=reverse
  overlap: TC TB with P1=reverse
    flank: S3 S4

Route S3 to east: TF TH TJ with P2=normal
    flank: P3=normal

Route S4 to west: TC TB TA with P1=normal
    flank: S6

Route S5 to east: TG TF TH TJ with P3=reverse P2=reverse
    flank: S3

Route S6 to west: TC TB TA with P1=reverse
    flank: S4

8 routes.
