week 1: 469e810f 7dc18a87 4de1fe91 289283b0 1142cdae 09ec4518 04717b28 35f54897 466bfdc7 75931f6f
week 2: 4460aebf 6b5b24b8 7c1ae726 a0c68ece 2e1965c2 f54cef2c 72c81249 d248563e 45a922db cdfb6dd5
week 3: e330a093 f71fcf5a 970912d8 226d8d4b eeefe748 417e8dab fde77a63 7f9811cf 2b113986 87b44b0c
week 4: 2cb0113f 5c9c0c4f 893054ab 60ce2b87 267f0d23 4e71a71d d87b6b06 e3cb5e8c 9198d8e2 10189492
week 5: 0ac450d5 a623e0b6 cb5faa99 2ac68591 6050d98f cf9bd326 5831041f 228e3e31 e9d7007c 3799e996
week 6: 85e9b917 533b2952 b1b30505 d62f0444 4ac5b326 1752336a 2dbb75a6 401a0bd4 713ad8e6 bd38f45d
week 7: fd7ccf6f 3f1c7be2 30c524ac 5f15180e 2dedb497 19a4dff4 c568903a 93db9b76 af3737c8 7858ab4e
week 8: 6a2c5149 a7db8a7d aca39ae9 55c73b67 1f562d5e 53d0c7ef b392a56c bc51bd4b 59d37b89 8db06a21
week 9: 32c077b1 3c45dc0c b5925cb2 706824e1 077972b6 899b7354 a61207e1 d5c45d7f 4ba2675a c7372f52
week 10: 70861346 dc835a58 22b72a2a 0c8bbf0a d7afd987 4942e3ed e37049cc 48cfd19f 4bcacb2c 91e01cfc
week 11: 4f09a400 8e6141c0 54be010b 70573ec8 e03e5503 21c00ed9 fd6867a3 08bfe981 22e1f0ac 9629edde
week 12: 2d613fb5 22427f60 f9447bc6 fd6e1b88 42e37235 73ec553b d130f3d5 f14b74df c396ae9a 6c3b8e2d
week 13: af92cf77 4f3bd6c4 1823c181 da444262 cc29a9f4 5f248f61 c7db57a9 d08b9576 2bbf3f03 308b59f6
week 14: 9c23ae50 e7701bf6 aed64607 9d300e37 45ed0b6d f1783bb0 77238145 6ed72eb9 619cdfd0 c518f969
week 15: 3626b419 2b450cf8 741a3958 55d22b2c cbb5d0fb 73c6ba41 3f37d375 7540857c bfc661b9 e4c7260e
week 16: be4841ad f610d859 747d9589 2e08e681 fcfacdac 82293472 194c1b79 40021d2a 583c2206 c2ab3ff5
week 17: 8d8e306f 7b268a58 2f35c11d faca467f fcb2b4fc 26507b04 53b68d78 2b69a366 6468f7db 0114e230
week 18: 048a1d5b 6ba331a9 f30634bb ef92ee87 9eaf4d56 e83bfbe4 e4a9f36c ca6f33ec b48e720b ce1d6e4c
week 19: ee8ddee3 a2e0483f 81ecefa6 91fe7776 37c0e48a 1e35fb6b 0d243cdd 6f922343 09e726a4 01360640
week 20: 7c056e9b a3d730f8 c1d80c34 fe41c3f1 ee0293cd 4c5eaef2 a4ec60f1 67fe0f7e 60c9125d 9266bf69
week 21: 16b6239f 45cb597e 58ab56fe b5fab1aa a1740bca 7445911f 098f8133 a7e3acc2 131b8d4f 33cc8e51
week 22: bb8c01a4 3047b080 799e0f9b bc54de1d fc349080 d8ca3848 06723cec 0e58df10 d954d467 adde91ad
week 23: a9b3a32b 8b753d47 b618a97e 7d8a409b e81a5197 c1bd4b3b b65543db 32f38a5d c46c76bc b9c928a3
week 24: ba32f038 0fe96226 1f7541d2 ea4c0fb4 353439ed fcb89211 a7466781 ea87c030 d2b342f9 5b3270ee
week 25: d6ce6b50 743af0c1 3cb893e7 2b18f20c 3fe1ede0 efbe14af 1402de32 c90230af 386221f5 0a6e349c
week 26: ea68429c f575d287 dd1e3288 6a40e128 b4176d87 e913bd7d bfeb3c4a 58f4f248 5d67bf66 1393a6f3
week 27: ae5c850a 8d977253 183763c7 b4532ca5 3e3ad103 a341fede c03f14d7 3a62e681 1d102e2c 2332cc07
week 28: 5475e828 6b6733f9 7c1f03b6 e7654fe6 8c6c8bf9 dc7fb1c6 de96eeff fc89c688 5b92046b 23f5cc7d
week 29: 974e6c98 fed9a51d 04ab11ed 1ddc9dfd 62691f7d 53a95454 704c50bb 524de2fa cfa4cb4a d80dd247
week 30: 28da1400 fc786bfa 6d65ddfb e9a99506 61a1ac06 49a31f76 b9f9551d 0c765bae 12f43ba0 d207190f
week 31: 196f7f6e f18942fd 86001990 8cf96c1a 682f37b3 ab512254 2ce1171c 1be6583b 0d2361bb 1ac7d9a5
week 32: 285ffc8b 3ba94fe1 e32e6079 754be116 4047e4c3 5c27cefb e84490c2 4e15f202 b82fce21 dd251dc1
week 33: 2b54a3fe a38fb0d8 b9963a0f ab71d394 8a202539 f1a89923 7a0f2dc5 10f911a0 cda6a44b 6e00a1a7
week 34: 2ea275ed 19089bf7 aa26fc87 622a97d6 1206e00c b4d4331d 4d97c5f7 88634ffd 12eb22ee 78c6df74
week 35: 2bc2f34f 168dcac7 fd054568 d31e5353 d6731c08 457ce2dd 0710500c 84f5b63c 7aa48f85 06f43ecf
week 36: ed88b4f5 6a964fc6 ab0944dd 8d758f2f b13c2a17 8ce3d50e b10f7802 9584ff5c 959fa06f 7cda39c3
week 37: 59ba7a26 528b1caf 27848ea4 5d8bf4fe 7a682e43 6d3fea7e 9280346a 6602ab1b 7ed91b33 67d47376
week 38: be5e0457 a175d9e0 3f81dc4c b8fb60e0 9116540e 6f2c916d 4eeb019d 5c06a6ee 00cdb0d5 f9a2072b
week 39: 6caaa893 5d91b163 ad6e2b44 f36099d7 e5b8e40b a629ea5f 9630db49 b3a0a52f 9d70f7f1 2a96a37a
week 40: f64022db 8cfeb5b6 869bfe1c af9a44ab 5185168d d0724abf 0d80a89f fe29a40e 9b6d3f5a 59647ff0
week 41: 36d492fc a533cc38 efea8e1e b5355451 ad11daef bedbe9d2 2d12687a 1cc1ef14 8d23812b a8d7243f
week 42: 62222064 78054887 15ba962f cb3023f3 afd4c908 4b7f16f8 e3fcb1d8 1b667151 3f4cc8b4 38618cb4
week 43: a94c5f7f 139cc227 9788562d 0bb002d8 ebc03836 339383bf 2c7c2e43 1a373b38 dfe13fbb 3b1301b8
week 44: 651cb3b1 6354ed87 1a631858 a2a12f8a 0557d837 dc7d8451 4cb9cf60 00bae2b1 077cf2ad 2bd9ccc0
week 45: d3cac3fc cee54962 4091ee08 9f53d17d 4aa7e78e 41b5a560 b6ca82c3 7efcd40c eb28e35f 0cb15a6b
week 46: d79646fc b35b2120 2228d427 3861b3a3 d01bfa65 df9fd5f0 1d430de7 d501e9da cf3566c1 e3f74578
week 47: 093f434e afb7d188 dded9a78 6e45b99b 08ceab15 4a475b86 0d0df83b ccd63174 3aebf8ab 525fc2c5
week 48: 4b53c536 b2ec953c 07fd312a 422037a1 8674ff91 9c31977c befc2fb2 074d2b2e 2e4ad8da 6db19509
week 49: 70e762ed c9f26217 b2232da3 3899147c 00c7f232 62501844 289c54b6 9d591957 d07de481 24a614d3
week 50: 530e95fa f8da5af0 70768bd2 76eb065f a9ee24ef a4d6a493 d310fa48 afb35b62 c5013785 83bfac2c
week 51: 78c1dbb5 e87f1312 8f891a61 a740884b 3e344156 22d76f30 87dbc314 9c920aec f7274830 158af518
week 52: 1c5126fd 129771e8 83cd4e16 25aefcd2 ea7d69e3 8242a514 1e75e84e aaa25fca 7054eef2 bca1b79e
