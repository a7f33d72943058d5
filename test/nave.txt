113,049 unknowns
8,969,940 entries in the matrix
44,834,472 entries in the factor

Its own weight
  compression  1353.099 kPa at (-5.35, 30.60, 0.00)
  tension      1126.691 kPa at (-4.70, 25.00, 0.00)
  sag          0.242 mm at (0.00, 15.60, 6.19)
  right wall   731.2 kN outward, 2334.8 kN down
  residual     3.429361490989102e-16
  fingerprint  f6f8cd7802c67eaf350ef44cdb9839b2acd6810a3a1d933771f247c0d99114d7

With a bell of 40 kN hung from the crown
  compression  1357.744 kPa at (-5.35, 0.00, 0.00)
  tension      1194.737 kPa at (-4.70, 15.00, 0.00)
  sag          0.299 mm at (0.00, 15.00, 6.50)
  right wall   745.9 kN outward, 2354.8 kN down
  residual     3.1023190131824556e-16
  fingerprint  5e8c1b109282ff2d4fd5bee900e34e01371cd119f424c31230b763733c1bc67a

In a tremor of 0.1 g
  compression  1927.289 kPa at (5.35, 30.60, 0.00)
  tension      2067.611 kPa at (4.70, 5.60, 0.00)
  sag          0.315 mm at (-1.50, 15.00, 5.56)
  right wall   964.6 kN outward, 2427.2 kN down
  residual     5.157382313385184e-16
  fingerprint  ac9f7f9933d8e45dbc8f3013b25149865471a9946654b26fdeceefa1764f16c1
