push 0: reach 0.6676618268064535 45ce67c59f088564
  joint 0: outside 4892337b8a926e17
  joint 1: opens d691ef6e484dd561
  joint 2: opens ba940443bbd9fa1d
  joint 3: closed a64f6f017ba248b5
  joint 4: closed d7c03f92bf42483a
  joint 5: opens 5c974029666c558b
  joint 6: opens 58ffd98a53fa4923
  joint 7: opens c719ccb8119541d1
  joint 8: opens f0d2141eef7fedd1
  joint 9: opens 72c5092e2ed3cd5b
  joint 10: opens 555738258999e789
  joint 11: closed 88b77c81b293c918
  joint 12: closed 9ee160a83cf9f358
  joint 13: opens 8f14bd870afb4f5c
  joint 14: opens dd73fa7dad6546de
  joint 15: opens f19698b4d574feef
  joint 16: opens f3cb399e3b5ec14d
  joint 17: opens 7868d1a449f26afb
  joint 18: opens 2cca8391630f1cbf
  joint 19: opens b28017253b8b1925
  joint 20: opens b0b1552e8092858f
  joint 21: opens ce008315dc5e55a0
  joint 22: opens 334c33d8ac2e5861
  joint 23: opens ec52bd015570c688
  joint 24: opens dad205d3c71e417a
  joint 25: opens f160280c4b2f6f4e
  joint 26: opens b617155fed2f0c6c
  joint 27: opens 46ce4c7acc16d1cd
  joint 28: closed 0f34ad2e62f82d1b
  joint 29: closed 5b5a9d9b342de43a
  joint 30: opens c3a2bcce9d715437
  joint 31: opens 00b4ae759c22cd97
  joint 32: opens 096d559e324f974f
  joint 33: opens 9c923541c1a818c6
  joint 34: opens 89013c6bc808ffd8
  joint 35: opens 4a6d7c3efc1dc2a9
  joint 36: closed 4d6e8ad331d6e1bf
  joint 37: closed 97c75b908da0d88b
  joint 38: opens f1ae4ea09045841e
  joint 39: opens 1d997882cde10146
  joint 40: outside b79726e71f952f0a
  limits: 0.104 to the right, 0.104 to the left
push 0.1: reach 0.9849077691830691 7104c472b6c7b658
  joint 0: opens b5c6818a8e016057
  joint 1: closed 535b56e78fa30e65
  joint 2: closed 6d200f6d6b3bb6c2
  joint 3: closed fa5c967c933db6a3
  joint 4: opens eadd89bd238bee0f
  joint 5: opens 2095d33e82d00d79
  joint 6: opens 06c2d5fbf2494f54
  joint 7: opens 2f782138af039b35
  joint 8: opens a904b9fe1489d65f
  joint 9: closed 1314a6d963ec2754
  joint 10: closed a66ada0f9bfd2a69
  joint 11: opens eb120599570bfccd
  joint 12: opens 40c691094acfca90
  joint 13: outside d2d0f406be229de8
  joint 14: outside 39c712bf939520d1
  joint 15: outside 41b3beedacfd860a
  joint 16: outside 27ba1f82914e2769
  joint 17: outside 9a18545aa66eef9f
  joint 18: outside 5da75a8af946e2f0
  joint 19: opens 68763ec977e6cc7c
  joint 20: opens 2e752526c9042eff
  joint 21: opens 9ec08508087a88e3
  joint 22: opens 6068452610c6309c
  joint 23: opens 5a1701a81bc772cc
  joint 24: opens 40f4134406b94682
  joint 25: closed fb2daf2eb8e666e7
  joint 26: closed d07f3b1a3178d4f9
  joint 27: opens 7a654266dd964a57
  joint 28: opens 38b475e7e90ed04c
  joint 29: opens 31b83a2e21a190ab
  joint 30: opens b24dec7b440f9fe0
  joint 31: opens acd7da1f335765f0
  joint 32: opens 228a1b21e55edb9b
  joint 33: opens ae16644b639d5cc0
  joint 34: opens 70a0da1a9d2173d5
  joint 35: closed b0f19b472734fa58
  joint 36: closed 752a25537cb0ac8e
  joint 37: opens fff2c65b686291d9
  joint 38: outside 949149cae8d66c47
  joint 39: outside 262f2b531d6ce776
  joint 40: outside 4322c4311d829832
  limits: 0.004 to the right, 0.204 to the left
push -0.3: reach 1.7746615232390714 059b1a893961b4e6
  joint 0: outside 6ff214631d604e57
  joint 1: outside 4cb795328f62303d
  joint 2: outside 5a7eb119ce19d79d
  joint 3: outside 9e79dacad0f00a4b
  joint 4: opens c614bd4e577c0f25
  joint 5: closed 3b5f9d2d38ad49b2
  joint 6: opens 27adf13f5ab9a37d
  joint 7: opens 44575ecaefcd5bef
  joint 8: opens 75b2bf28c306f090
  joint 9: opens c450298d1f59d856
  joint 10: opens 547d16d46384fba6
  joint 11: opens dc0dd89b5966384a
  joint 12: opens 031579bd578a92e1
  joint 13: opens 9a35ff6b47d1fd71
  joint 14: opens 802753f667c553c4
  joint 15: opens bc86c219825e7bf7
  joint 16: opens d270d421943b107a
  joint 17: opens d2233c4db8cadf0d
  joint 18: closed fc61456ac146f0a1
  joint 19: closed af7000c443c570b9
  joint 20: opens e05ce1c32b7e3418
  joint 21: outside 6cc1412c0d5b8cb0
  joint 22: outside d9b65a4ce7e4d0b0
  joint 23: outside ed74a69917d1cea5
  joint 24: outside 6ce144fa5c0d1011
  joint 25: outside 458df4d5582db964
  joint 26: outside c0f149146183daf6
  joint 27: outside 033641fd5085cccd
  joint 28: outside 56e581397ea7eec0
  joint 29: outside 8fa4f5708edb2024
  joint 30: outside 0cb24d0314dbfc33
  joint 31: outside 5ddc1a763facec2d
  joint 32: opens a0b358e14f5d255a
  joint 33: closed 996e3fec70dd4681
  joint 34: opens 4595c8051fc6f17e
  joint 35: opens a5abbc458ed94ade
  joint 36: opens 0182ae8c204c1c32
  joint 37: opens 0049db46245f6b8e
  joint 38: opens 7197fac3cc4d0df7
  joint 39: opens da347e002651faed
  joint 40: opens ae0b16496c9a0313
  limits: none
