animal,herd,paddock,arrived,left
A1,Alder,Alder home,2026-02-01,2026-03-01
A2,Alder,Alder home,2026-02-01,2026-03-20
A1,Alder,Creek,2026-03-02,2026-03-10
B1,Birch,Creek,2026-03-08,2026-03-14
B2,Birch,Creek,2026-03-08,2026-03-14
B3,Birch,Birch home,2026-02-01,
B1,Birch,Ridge,2026-03-15,2026-03-25
B2,Birch,Ridge,2026-03-15,2026-03-25
C1,Cedar,Ridge,2026-03-01,2026-03-14
D1,Dogwood,Ridge,2026-03-27,2026-04-05
D1,Dogwood,Dogwood home,2026-04-06,
D2,Dogwood,Dogwood home,2026-02-01,
