Everyone at once
  camera 1 is stuck at (7.44, 6.17)
  camera 2 is stuck at (5.37, 5.07)
  camera 3 is stuck at (7.56, 4.60)
  camera 4 reaches (13.00, 3.80)
  cable 1 lies over cable 2 at (4.92, 5.01)
  cable 1 lies over cable 2 at (4.47, 2.55)
  cable 1 lies over cable 3 at (4.85, 4.60)
  cable 1 lies over cable 3 at (4.81, 4.38)
  ! 5.44 to 8.56 s: camera 3 waits for cable 4
  ! 6.60 to 8.60 s: camera 2 waits for camera 3
  ! 8.60 to 8.60 s: camera 1 has snagged its cable on camera 2
  ! 8.68 to 30.00 s: camera 2 is pinned under cable 1
  ! 8.68 to 8.96 s: camera 3 waits for cable 4
  ! 8.92 to 30.00 s: camera 1 has snagged its cable on camera 2
  ! 9.24 to 9.32 s: camera 3 waits for cable 4
  ! 10.64 to 30.00 s: camera 1 is out of cable
  ! 10.76 to 30.00 s: camera 3 is pinned under cable 1
  ! 19.00 to 23.96 s: camera 3 has camera 1 in shot
  ! 19.00 to 30.00 s: camera 1 is late for move 1
  ! 19.00 to 30.00 s: camera 2 is late for move 1
  ! 19.00 to 30.00 s: camera 3 is late for move 1
One after another
  camera 1 reaches (8.50, 6.20)
  camera 2 reaches (10.00, 5.20)
  camera 3 reaches (11.40, 4.60)
  camera 4 reaches (13.00, 3.80)
  cable 3 lies over cable 4 at (8.21, 2.85)
  cable 3 lies over cable 4 at (7.22, 2.29)
  cable 2 lies over cable 3 at (6.38, 1.81)
  cable 2 lies over cable 3 at (6.18, 1.63)
  cable 2 lies over cable 4 at (7.29, 2.67)
  cable 2 lies over cable 4 at (7.14, 2.53)
  no warnings
Everyone at once, with long cables and three assistants
  camera 1 reaches (8.50, 6.20)
  camera 2 reaches (10.00, 5.20)
  camera 3 reaches (11.40, 4.60)
  camera 4 reaches (13.00, 3.80)
  ! 9.56 to 30.00 s: camera 4 has snagged its cable on the pillar
