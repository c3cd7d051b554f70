ALE, 914785, 693a2829
APPLES, 174571, 6ac7dc87
BEER, 303358, dbbdd177
BIRTHDAY, 208550, ba754cdf
BIRTHDAY, 328887, 9b8f833e
BUZZ, 565416, 27feab86
CAB, 918677, a518ea72
COFFEE, 710756, d8e49ab4
DINNER, 656125, 00076934
DUCK, 190493, f8709ca0
DUCK, 214726, 20c42808
EGGS, 986684, f2fcbe7b
ESCAPE, 724190, 51668d36
EXPLAIN, 206442, 3fa76157
EXPLAIN, 937156, 1fcf5418
FIRE, 401838, 86610ec0
FIZZY, 22618, bd9835f8
FIZZY, 313302, 56fdde4e
FRIDAY, 378735, efac55d9
GO, 435061, f96a4ee9
GOLF, 174017, 84db72cb
HELP, 0, b966d4fe
HI, 981249, aa16ba6d
HOLIDAYS, 152779, 86b26b6f
HOLIDAYS, 276626, 4968eb85
ICECREAM, 347974, 0575bd63
ICECREAM, 68303, 1db38108
IDEA, 315997, 5a5a74b6
JAZZ, 632406, 415d7d91
JAZZ, 857106, 7066e457
JINX, 3547, e5c923fd
JINX, 614613, a290caa4
JUKEBOX, 624929, c8a40aa3
JUKEBOX, 710865, 1a3f8ed0
JUMP, 354310, 3696851e
JUMP, 742052, 0d9750e9
KARAOKE, 325014, 1599d9f5
KARAOKE, 69229, ebc7ce62
KAYAK, 372612, b1ea9872
KAYAK, 858278, df02678c
KEYS, 320931, c16ca684
KEYS, 504097, 93306fd8
LAYOFFS, 730249, b94d4a51
LOVE, 331133, aa8587ed
MOVIE, 193748, 52d1eea7
MUTINY, 504594, 9e769590
NAP, 495492, bc1c4c4f
NOODLES, 738899, e3e718cf
OOPS, 184675, 739bbc5b
OVERTIME, 268626, 44bf3a5e
OVERTIME, 59769, 49b9b4f9
PICNIC, 984625, cd52d1de
PUB, 23976, 9e387e35
PUZZLE, 262654, e7d2a83c
PUZZLE, 786217, c5bc3edb
PUZZLE, 98335, 58479107
PUZZLE, 995329, 37ab5eec
QUICKLY, 205755, 18f434ed
QUICKLY, 375016, 11c18221
QUICKLY, 885921, 891e43b3
QUIT, 18945, ddf856a3
QUIT, 423933, 7a1c2e95
QUIZ, 575737, aaf31376
QUIZ, 826003, 947f0033
RESIGN, 383972, 30f29c4e
RUN, 394647, 6692c474
SANDWICH, 606620, 1a6997c3
SANDWICH, 882097, 3ae816d3
SOS, 9519, 334c7490
SQUEEZE, 474818, b8c89d8b
SQUEEZE, 48996, e0d74091
TACOS, 742138, 8dfa4667
TEA, 4294967295, bc63888b
UNION, 189707, 4c9d0314
URGENT, 654010, f8ead41d
VACATION, 124802, cec124c3
VACATION, 206067, 9fbea129
VIVID, 792447, 69603df2
VOTE, 258040, bce94009
WALTZ, 859300, de090aee
WALTZ, 974814, eed5fecf
WEEKEND, 484657, 28ca2ae4
WEEKEND, 987804, 133ae9f6
WINE, 361110, 13826ccd
XEROX, 372027, a875eac9
XEROX, 537391, e4085b71
XMAS, 550189, 83ca4774
XMAS, 936075, c096c39e
YES, 485333, c5d43c42
YOGURT, 113301, 797f08e2
ZIGZAG, 618411, dd8e6cfb
ZIGZAG, 784752, 3d5e7b28
ZOO, 818924, 8c737d85
ALE APPLES, 385139, 3a13e682
ALE APPLES, 835952, ef163c47
BEER BURGER, 310235, 7cecf749
BEER BURGER, 901454, 3d52b3d8
CAKE COFFEE, 991743, c09c3a10
CALL CAB, 218610, 2c368f85
CALL CAB, 95609, e4ad145e
DINNER DATE, 357292, bd439a8a
DINNER DATE, 537793, 889abdca
EAT EGGS, 380240, b88de474
EAT EGGS, 640499, e29a8088
FREE FOOD, 155394, 8aa2c411
FREE FOOD, 962684, 74c7642e
GO GOLF, 356473, b2659750
HAPPY HOUR, 289067, 38d96753
HIDE HELP, 571624, 102ba141
HIDE HELP, 96545, 60d13bbd
IDEA INSIDE, 327627, 06aa3da4
IDEA INSIDE, 719287, 05dd9735
JOB JOY, 321043, 7caf0ebf
JOB JOY, 332188, 247d43fa
KEEP KEYS, 186098, 1be918f4
KEEP KEYS, 837574, 934a8081
LONG LUNCH, 81994, a2e3687f
MORE MONEY, 156099, 7b979a45
MORE MONEY, 756164, d013887e
NO NAP, 722651, 6f8a086a
OPEN OFFICE, 324328, a53684d5
OPEN OFFICE, 507294, bbef41ad
PIZZA PARTY, 169375, 2c398dfe
PIZZA PARTY, 755109, d23c07a8
PUB PICNIC, 50910, 07d0007e
PUB PICNIC, 84890, 580986e7
QUIT QUICK, 559447, eb72fcbe
QUIT QUICK, 629826, 0eb44a03
RUN RESIGN, 425604, 2fd3ebad
RUN RESIGN, 968471, e62d9545
SECRET SANTA, 248865, 243494a1
SECRET SANTA, 776531, 8d88c995
TACOS TONIGHT, 360534, 54d4a511
TACOS TONIGHT, 622812, 8dee20c3
TEA TEA, 866433, 34860723
TEA TOAST, 262363, 523c8852
TEA TOAST, 477799, 16af5177
UNION UNITE, 682587, b77ec402
VOTE VETO, 442244, e752843e
WINE WEEKEND, 152703, b6fb09f3
WINE WEEKEND, 58413, 84174270
YES YOU, 960568, 2a2bdb07
ZOO ZEBRA, 34310, 276cb376
ZOO ZEBRA, 669331, 4e68b4bf
