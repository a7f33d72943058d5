scattered 1: 6 6 5cec1ef484f38714
scattered 9: 55 75 a6849ca5a3c203d8
scattered 130: 2276 5879 e45e6d482139f750
scattered 401: 12681 52733 9db8d84640b84a0f
scattered 1013: 17971 132004 1c6f15f85bdbc86c
scattered 2519: 45268 730131 cc8a0c2584d3d368
scattered 6000: 15135 681932 ba0d5601077644c3
chain 1: 10 10 90eb759c517400a1
chain 9: unknown 8 has a negative or vanishing pivot (-9999.924722614534, from a diagonal of -9999.038142739286)
chain 130: 259 707 ea4aa4cea003c6e3
chain 401: 2672 5324 3fdcdd670e8723c0
chain 1013: 14057 21080 fbdace1e1116de8e
chain 2519: unknown 5638 has a negative or vanishing pivot (-9989.326297075258, from a diagonal of -9988.122072585335)
chain 6000: 83534 128852 bf43ba563ee3fae9
net 1: 1 1 cb48fd2acae3ec9d
net 9: unknown 17 has a negative or vanishing pivot (-9992.845535090413, from a diagonal of -9988.041945348392)
net 130: 4652 12867 f88b0d17a9ac92d9
net 401: 3903 17320 a6fd7a7644e771da
net 1013: 21725 95621 56b012eb1e26de75
net 2519: 25886 156092 8602ddbe04fa21a5
net 6000: 228874 1405679 fea93e381705db58
block 1: 3 3 ed7790d047e76f42
block 9: unknown 7 has a negative or vanishing pivot (-9999.397710193005, from a diagonal of -9999.397710193005)
block 130: 1301 4821 6996efcb119c58b8
block 401: unknown 239 has a negative or vanishing pivot (-9994.934242843987, from a diagonal of -9994.663712761057)
block 1013: unknown 2775 has a negative or vanishing pivot (-9970.568733013894, from a diagonal of -9970.358773402062)
block 2519: 74680 1186575 fe600509f95745ff
block 6000: 82035 1659213 90984d9e15ee275f
hubs 1: unknown 1 has a negative or vanishing pivot (-9995.69979829038, from a diagonal of -9995.08685567658)
hubs 9: 45 45 ecffdadcf06ff7b0
hubs 130: 12628 13094 ecc1959547b2594c
hubs 401: unknown 1530 has a negative or vanishing pivot (-9985.351498470489, from a diagonal of -9985.05200701224)
hubs 1013: 127941 127977 6345a7941a42730d
hubs 2519: unknown 4363 has a negative or vanishing pivot (-9928.064363136735, from a diagonal of -9928.011125762034)
hubs 6000: 148150 148150 7911f7c91c2480b5
dense 1: unknown 1 has a negative or vanishing pivot (-9999.98006765391, from a diagonal of -9998.521888852738)
dense 9: unknown 17 has a negative or vanishing pivot (-9977.86896303398, from a diagonal of -9975.519725443717)
dense 130: 69751 69751 fee352700ef04dd2
dense 401: 36521 36521 6fbb698263e827ad
dense 1013: 344295 344295 b8182165f2fed02a
dense 2519: 883063 883063 2303b21fcf2ef503
dense 6000: 2137487 2137487 5e347958f2cb57d7
islands 1: 10 10 ed64d550056c7e31
islands 9: 17 45 26ace23d0f3eecc4
islands 130: 259 570 824986a87b04e6a3
islands 401: 9588 11999 cf99cded0c467834
islands 1013: 6650 11073 75e2cf8b23350c7b
islands 2519: unknown 489 has a negative or vanishing pivot (-9991.102814263679, from a diagonal of -9991.102814263679)
islands 6000: 82767 106663 7eaf00f6195fd200
mesh 0: 295253 757202 1.5033946465013882e-16 9eea6d5673a061e9 2794faa9 d77df4fa
mesh 1: 396936 860769 1.887360627688527e-16 14cd5eec6d8041d2 9871539b 54aa9aee
mesh 2: 665154 1633995 1.514822308048381e-16 5d6349499b220ed2 a33f8cb9 89fa7c75
mesh 3: 165186 293310 1.1413769299328487e-16 9fb749cca7ae8fa0 36de1b0c d5d12cb2
mesh 4: 145387 320414 7.384708102316124e-17 dba8737fb7e0c653 dde9deb6 ae0bc2ab
mesh 5: 604392 1816810 9.497240080957634e-17 44ce8be06163fd30 c660096a 1cee4e71
mesh 6: 467136 1326960 1.6611577211631807e-16 f939948fdb81aa4d 79556c73 2132c0f2
mesh 7: 109342 179367 3.5781509479691825e-17 653fbffbc29338aa 2e2a9f05 30003039
mesh 8: 78039 117135 5.968784451877396e-17 3f4f6f11a13a84b7 07e712ac eabaee17
mesh 9: 71541 123634 2.943211755703512e-17 83d81c87ec76b911 7531223f 44d2ae9b
mesh 10: 257886 495783 8.631143914617782e-17 b421e6fc137b8c21 3ecc07c0 215dd077
mesh 11: 616630 1940095 8.377955355125203e-17 03b98fcd2a02a4de 05aa0a4b 09c8ed71
mesh 12: 377625 844752 7.506499471664069e-17 1076c75393ea0783 44789c81 4a625927
mesh 13: 346273 729401 5.668436082764372e-17 ef123df89134d740 992c3de1 5a7ae77c
mesh 14: 262733 752621 7.31511525471501e-17 e85e2d74f3dc7f15 bec9ebc7 7ba4f809
mesh 15: 785478 2497008 1.438562557609301e-16 ab388b0d0e84c5dc e62e1312 0c3a0705
mesh 16: 208633 398107 5.462714317009245e-17 01d776afaa2bf08b a63f64ae b105f605
mesh 17: 70947 120282 3.163347506912117e-17 fe19061ae644997e 8c62e54c 44d2ae9b
mesh 18: 183135 373026 1.4055114074965925e-16 9793fecbe2b65318 0c80a601 6d7ae04e
mesh 19: 205545 417773 6.408506574041655e-17 c8855126327795d8 7a865b1e 1bc9c6df
mesh 20: 677727 2002833 1.2382863666663726e-16 9b58dcfa829eb91e c408e213 fcdbcbbc
mesh 21: 141714 236223 1.0532581971266043e-16 d6668db40289450e d516f802 30003039
mesh 22: 224385 490065 1.1907036676917519e-16 76719bc89121ac31 f3310854 26251de7
mesh 23: 141885 276003 6.468007250106099e-17 3e2861f4426104ef 86ff386f 026f6737
principal stresses: f09226c98a17ce7dcbe4fc00b1e5617d8c6f62c601b52c5676cafb15d2a97bcb
