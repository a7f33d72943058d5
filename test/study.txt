3 bays, case 0: principal -2616178831.2590947, residual 4.1379620875966185e-16, eb5d91117e69963d9b9dc234805d01823bbbb15d213c9f4fdd49e94d302865a6
3 bays, case 1: principal -2614804954.441702, residual 4.185536653582328e-16, 895fa0b476b96b11dc948546d6adfb598cdaf261728de412eee25aa73c69e99e
3 bays, case 2: principal -2613934846.049137, residual 3.4055671709256977e-16, d630889baa94bb50f67a6fd09715b154cc0e217ccc421617fca5068b04e70904
3 bays, case 3: principal -2621668715.5901947, residual 3.1323940169583514e-16, d9090edb10ea34bf57ac09e4e0805f05dfb1de24424f9483074914b23275e7c8
3 bays, case 4: principal -2632864344.5076776, residual 2.814580954637555e-16, 9083dc748c8c26811af5e048cf90145f86c142fdffade8f9742afe1a26e613e5
3 bays, case 5: principal -2626893550.711263, residual 2.690328910013191e-16, 5acf514463b48cd2d9688fc884e6b9b34a383db9d1ce07c859551fced4ff7f74
3 bays, case 6: principal -2613180605.7529445, residual 2.3762709176986304e-16, e4e18eae827ca43072f95e2aa0093e44de3aca67557573fbbc2e4ab2cbbfe167
3 bays, case 7: principal -2630347778.091474, residual 2.365367996976347e-16, b1fc00ed3ceaeec62a15a451a6d3bf1bca9d2a1adbf6f557abfdf7649614f28f
3 bays, case 8: principal -2621996587.0181227, residual 2.145238155193249e-16, d56586cd72c2a150aa857544ebdc601366c0b5429e8d6cc296f6377a02c2eb05
3 bays, case 9: principal -2623625432.859871, residual 2.137877073852589e-16, bfd9a8ca003a40f181581a5b4879bcb18c91a9f9ef19eae62f87a63ed6ac75c3
3 bays, case 10: principal -2655756891.0929484, residual 2.237944687474319e-16, e00d5bdce7290dd1c8ee3946db6d30f8538fa66c9f171efb419cbf74fe68b700
3 bays, case 11: principal -2660780633.2059264, residual 2.0428766954388244e-16, 9db53fa5eab757d7052c2ba7583dc6427cd73a17c5db91201a4bae04407c580f
3 bays, case 12: principal -2628304357.212532, residual 2.2477009837205806e-16, b31af1aeb108e13ba23456f4c9b891604f0fd7f297e0e2d9fa7cea2382fe1dbf
3 bays, case 13: principal -2653490507.719298, residual 1.939908708221358e-16, 9a86c3e8eb1cda4bab560975b92a49429b5c46168f546096cf69954ead2d2484
3 bays, case 14: principal -2648184204.4180145, residual 1.9048866857093272e-16, 81911f7660219893094c7371a40af2e0e87f81e4d50b67e3dea3a5b79070e153
3 bays, case 15: principal -2613180605.753181, residual 1.881807261221553e-16, 68739bbefb6fd6792a55e9903716eb17d858eb545a7c0d1e5d9beaf4f1a14035
3 bays, case 16: principal -2646964059.0430923, residual 1.9371014431982462e-16, 4ca922a5fb031a94365a4226788b5daa1cfb3dffcbb269071f5538c68b831211
3 bays, case 17: principal -2670222033.4771485, residual 1.9139618337447441e-16, c2a3f4fb6cfb6178c63dcecff6f227f05010dea95a4a6c996efcfc69578855da
3 bays, case 18: principal -2651404139.7801833, residual 1.8242815427072383e-16, a46eef2b5f58e50e3868b68bf3c779930bdb5f69720561255c08c8abff417224
3 bays, case 19: principal -2664382184.1582723, residual 2.1125170565314778e-16, f8ec11af2aeda1843124fec97d4953d4c6a60b4100f1ada94c6640b4a6429f29
6 bays, case 0: principal -5191578398.248099, residual 3.56498086317334e-16, beaacb4b9a211b9f3aa67fd518858868aef6e5f0b58e12afef2bb5bfbce87abb
6 bays, case 1: principal -5193501462.842936, residual 3.869400570551434e-16, 53c0a6427744b4d40ffba72de31d09835a35d47f0b1fcdd5169e4f09eced1e6f
6 bays, case 2: principal -5194318536.161939, residual 4.1747206526288423e-16, ee34f977872404a3612f1c195b532cada8ffa688c2dbc5c8f1a03bca9371d061
6 bays, case 3: principal -5194860473.113244, residual 4.2479863951334206e-16, 75a768424e41ad4e4a03618d3f6d6faa833d47eb62bfd7949a273ccd66b4dd7e
6 bays, case 4: principal -5191490022.166662, residual 4.263629657433856e-16, 9c4c57debc1284b875ce948c05397a005a3e13e56986ba2ba15dbf1d2127279a
6 bays, case 5: principal -5216997625.60198, residual 4.4250673423843936e-16, 6197c3b660519a5c6281b15c2fe979b918a5a4567eb94efb3d82ee770cde98fe
6 bays, case 6: principal -5200896675.285465, residual 4.341287904002995e-16, ca114a5f24f4fef4fb674163719f0e1c1e6c2e9f126615f7df306750f6bf7b10
6 bays, case 7: principal -5229533865.906284, residual 4.644494734278145e-16, 7780327bcb33d93d4818eaeae17eef2f78fd5b17869e3ed708d6b8bbb35aa0f7
6 bays, case 8: principal -5192987130.799361, residual 4.939312429985358e-16, f3d8a420a6fe4029ef1d75cc5e17d4943ba09ba25a9ab65a478cab91675f730e
6 bays, case 9: principal -5233830394.777444, residual 4.993329768354832e-16, bfb9b18df57fc73a3a6f573bd62b56ff111329d2875509203f1f7a6f2bf4b39d
6 bays, case 10: principal -5202245120.8349285, residual 4.83843570308784e-16, 3fcd06043a43983715249bf9918a26a567edb2993048fd320d7b1c1ba82ce7c8
6 bays, case 11: principal -5259908937.465097, residual 4.846930876641322e-16, e27441f0afaabb4386087e98016885bec7abf31e474336a015380363e836180e
6 bays, case 12: principal -5198573866.927315, residual 5.12348852881234e-16, a66a5dcf4fb57ffc4e0e0ba9b97643826c21c49768c680f628bfa263c2308080
6 bays, case 13: principal -5210419694.586962, residual 5.165878795544861e-16, 61cb8dc02d1aa83d15df72936a2ad3e620e528ceb4dfbf77897c7f48e393786e
6 bays, case 14: principal -5198990051.450477, residual 5.037217905694252e-16, f8cf654e3aa7af7ebe2882d20870f21849b2371a8d9ce91333a7a98dd364075d
6 bays, case 15: principal -5256440981.022911, residual 5.553249962294904e-16, db0078cc4f97b9b8e6cbc4a69aee9aca57993c621e0272b444dcb880fcbd6e31
6 bays, case 16: principal -5247985886.058409, residual 4.98272973502223e-16, 747927dd5a593c41474c53ef8c150776d7f0a9a0f1bba045cf950d07bdad5164
6 bays, case 17: principal -5233348630.4757595, residual 5.382107665775519e-16, b02885f86fbd15370bbb037339ac3d8bc84d79a531ba426f6dedcd20eda7d564
6 bays, case 18: principal -5190082407.715064, residual 5.319509705202987e-16, f6a8f254c3f70116d6bed1e2a62281878f98b7e84ed23d087cf3f51fcdab9ebc
6 bays, case 19: principal -5234533822.10802, residual 5.085110647801574e-16, 9b980465717807befde9c715b910365186524c26f1eb97ce2f576ddfa27b9ea9
12 bays, case 0: principal -10482940156.67385, residual 5.46328833616608e-16, 254fc4a2b37b89f7619a08c7ce9c451b8a6122a662f2565a0423bc15fac57c66
12 bays, case 1: principal -10482187161.179977, residual 5.624178012666072e-16, 47e3c21e0c750fb7f37db8bd009736003fec72633bed0cb9017a6527e0de0f2e
12 bays, case 2: principal -10481034891.724077, residual 5.490246878607857e-16, eb1dcfcf6c2dd07e35126dbd7bc11f9f40f8d6faf37a50d23bceadefb4899931
12 bays, case 3: principal -10496794937.782938, residual 5.080705019832281e-16, 715bf9854de8896622b3f92656f043894eab259995a357bf04e1771ecc2a380c
12 bays, case 4: principal -10496765474.289154, residual 4.919938027002776e-16, 32ccbf557422235e46ac195db2fd6170b05f8ed54eec3e0b2ff50617d7710a5c
12 bays, case 5: principal -10491617944.498018, residual 4.992236103260619e-16, 28c212731524567db41a80c5ef27d89bd52474588afc80798df90652f1ca5b8c
12 bays, case 6: principal -10512872051.279669, residual 5.228026363854865e-16, 89e8c7eaed4e04088a4a68c128d7367074ae0b95cd9b33fab3beeb5c08afcaa4
12 bays, case 7: principal -10519807238.2014, residual 5.307110103002709e-16, 638df4408834a61b971703c13844c442d1be29ae389becb959bd809e55197767
12 bays, case 8: principal -10503674313.872906, residual 5.435208561916457e-16, 09a3a21d30271bad30d3755d18c5449aaec86bb04f40c8d62e3bc3753ea23f4d
12 bays, case 9: principal -10499074020.819157, residual 5.437442111624149e-16, 1358335f7ddde9a40321c3e172540193eca93da99e93496ab5d2a7e0443ff145
12 bays, case 10: principal -10507664303.254747, residual 5.146352681771027e-16, 4b1cee3ae56a5bf7bbf95a310812f6df7c2ed70da446fc45f63eac137fb0cc3d
12 bays, case 11: principal -10485945811.135857, residual 5.224187105214434e-16, c7208eded82d6a8d67f783f943c25b72020ef993e21964660f076ba3613991c4
12 bays, case 12: principal -10483207076.132395, residual 5.019510522875832e-16, 2c4179a43d4229973e49330f217a05f7a0b51a41deefb3313edfcab475fa2bf2
12 bays, case 13: principal -10488222690.020563, residual 5.158816789925602e-16, bbfea74f69bcc22e94ed84a76f74c503fecc7baacb0ca0153c616ada1d0dc2c2
12 bays, case 14: principal -10514475255.601149, residual 4.908759039614733e-16, 41290e4b03ccc26bdf3d3b4d252d90ed1fe2a4339289964feb4b00a24e923d55
12 bays, case 15: principal -10504898061.413565, residual 5.135653236196881e-16, 871ade35bb64cbc573409a30b392112eac48600a3b341875f03ef7a9675696cb
12 bays, case 16: principal -10527726779.15639, residual 5.190417968978965e-16, 1061d1f56b9b774187720a6dced435ee908c33fc75eb58729133d0ae710dc914
12 bays, case 17: principal -10547279226.109228, residual 5.118660265839084e-16, 3f69ea34ed3d70425a3e1f8446696e27b35f0402024a7ce674e343061d214e3e
12 bays, case 18: principal -10525515240.702349, residual 5.405632320799065e-16, 7849b375eb47253ee3f13321a28000c0ab6a4800cd6333d94b61f9598e34da26
12 bays, case 19: principal -10521209402.59607, residual 5.070932020540793e-16, f0d5000c9ee228e81db236a321b34f767eb52d90c59571538ed7cda553d245eb
block, case 0: 374e3d9bfb662926816117eb8f97983d883811f8ff96651d9766700b995eb8ca
block, case 1: a08d42b7ff364e7725ec43b0d912e35557834ef784a39b8c0610bad3529621e7
block, case 2: a1cf22f9a50241995e11a644b58476f851e459b53b41a61139bfa70110883006
block, case 3: 100e81d86ef82fe56f41893e6f14332d327db922c3b3b8bc62e70e515c14f9e0
block, case 4: 6b97916859350c06d8ffa9ee6442f7295f3b938759ddf448fa88170e2cc9fde0
block, case 5: 72f81cfe66d10d26877afcba09019e29fad54b17e70c792074cc10372d2ef498
block, case 6: c2e9e1f4a5f51bcbcdb13add9626baf996790cfbe9b18db89a2202f4e382f0ff
block, case 7: d6169dd127c91b4768d578689bd39cc230455e1f6d9be3795764f678035bcce0
block, case 8: 39afc46e410c35d9fe29cdf0047c4146ffe71f2021054abd74ec00fda09c512c
block, case 9: bb343f5219797d5104c59eda19af7bca1d5081f4cca7a8c883e35f4224596942
block, case 10: 9f9e13609dbe3895d9247c0c2e071ce972b7543f2982f26356c6f0a6cee17a81
block, case 11: f53f569a6eda0c84c5f4c697c836794ed3b94fb4c57c0d27ea139bb01c5630f7
block, case 12: dd0b43c735338aa01c4dd1df4a38ffa513b6487f27cc8c1514263c9429551825
block, case 13: 79f6f3f621d1e8a82616b34069f6fcc9ab06ff2555c255f2bcb92f1740547b6b
block, case 14: 6c044474a754836d9032b4f263cd2600ed4fa4727ce14bcfb11ca8b8c081484e
block, case 15: da503e6c0f68101600922b4dbfcc2c7816762b19a9ad1de04e80e72425d6102c
block, case 16: 6fc0d842870b3f6379569b05fa84d63faf6d769959f778f7267c0de874c2e510
block, case 17: 3a207de3d2765763d28661980ef6d5190f0f058925cdb56aae5ccbc114da515d
block, case 18: f24f58088ed15091a07fc74261df34ce3c7c86af437c923ae1012fd0735c81a8
block, case 19: 5f5fc1d2333ff9592a46ed16fde36211232e663fda27aa45f2d29d69ecf9ab91
