1,485 unknowns
92,070 entries in the matrix
136,818 entries in the factor

Its own weight
  compression  802.226 kPa at (5.35, 5.60, 0.00)
  tension      421.825 kPa at (4.70, 5.00, 0.00)
  sag          0.185 mm at (0.00, 5.60, 6.34)
  right wall   140.0 kN outward, 451.2 kN down
  residual     7.956663742899975e-17
  fingerprint  28fe2b5346066ece94244c5e1993858adb058bbe68cd515a0d38514136218a12

With a bell of 40 kN hung from the crown
  compression  920.861 kPa at (5.35, 5.60, 0.00)
  tension      523.464 kPa at (4.70, 5.00, 0.00)
  sag          0.229 mm at (0.00, 2.80, 6.50)
  right wall   154.3 kN outward, 471.2 kN down
  residual     7.933652388204721e-17
  fingerprint  3be231a4607789fb0f57b2560b27ce0463d1bfab87112cf2e25e3b62679ac940

In a tremor of 0.1 g
  compression  1287.529 kPa at (5.35, 5.60, 0.00)
  tension      899.464 kPa at (4.70, 5.00, 0.00)
  sag          0.227 mm at (-1.68, 5.60, 5.45)
  right wall   185.1 kN outward, 469.7 kN down
  residual     3.8405697031675494e-17
  fingerprint  a6733245484496ae5647379b5f16c59c85feea98804a36f8ec4b49693ca9a0f6
