Route S1 to S3: TB TC TD with P1=normal
  overlap: TF TH with P2=normal

Route S1 to S5: TB TC TE with P1=reverse
  overlap: TG with P3=normal
  overlap: TG TF TH with P3=reverse P2=reverse

Route S2 to S4: TH TF TD with P2=normal
  overlap: TC TB with P1=normal

Route S2 to S6: TH TF TG TE with P2=reverse P3=reverse
  overlap: TC TB with P1=reverse

Route S3 to east: TF TH TJ with P2=normal

Route S4 to west: TC TB TA with P1=normal

Route S5 to east: TG TF TH TJ with P3=reverse P2=reverse

Route S6 to west: TC TB TA with P1=reverse

8 routes.
