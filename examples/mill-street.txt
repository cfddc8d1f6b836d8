# Mill Street, shaft 1. Lengths are in mm.
positive x right
positive y back
limit spacing 4000
limit shift 15

plumb A x -450 y 0
plumb B x 450 y 0

landing G at 0
  left -562 from A
  right +548 from B
  front -150 from A
  back +1650 from A
landing 1 at 3200
  left -570 from A
  right +541 from B
  front -148 from A
  back +1655 from A
landing 2 at 6400
  left -549.5 from A
  right +530 from B
  front -153 from A
  back +1649 from A

rail car-left x -850 y 700 wall left from A
  brackets 0 2500 5000
rail weight x 985 y 1200 wall right from B
  brackets 500 3000 5500 7000
