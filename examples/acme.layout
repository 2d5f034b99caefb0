# Acme moves into four aisles.
aisles 01-04
levels A-E
pattern AC-{aisle}-{bay:2}-{level}

rack aisles 01-03 bays 1-20
rack aisle 04 side left bays 1-11 levels A-C   # along the wall
missing aisle 02 bay 7                         # a roof column
tunnel aisles 01-03 bays 9-10 levels A-B

installed AC-01-01-A 47
