ALE, 914785, e156dfc7 693a2829 e640db9a f8a56137
BIRTHDAY, 0, 8e689e64 - - -
COFFEE, 77120, 0c070a7d adc045d2 313b977a a411dfb9
HELP, 4821, 37131215 c2f7a0f6 8f3b4468 f0e22a0a
HI, 1, 2ea5f71a 5b7fa47c 9e29ddba 3197fe61
ILBXP, 0, - - 3fe86d04 4d0c9b92
JAZZ, 640213, a4adf9f0 050c7997 10315518 410a1ee4
LUNCH, 999999, fb646233 95cd9777 bae46eec 15333bc9
PIZZA, 31337, 021ee55d 28446fad 862ecb22 37a83cc4
QUIT, 7, d5e57da7 97ccb5df 6d033fe1 47a27b3a
TEA, 4294967295, 0df10053 bc63888b 29a728e6 cf1f0fde
WEEKEND, 250008, 59a43b51 ac6f6590 488dd9af -
