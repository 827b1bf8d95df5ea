pip 1: ..2. ...3 3..2 .4.., line 5 misread_sign, 76ead124e05d
pip 2: 1.2. 3... ...3 4..., line 4 overlooked_number, 48267c37239e
pip 3: .1.. .31. .... 2.3., line 5 reversed_implication, c069d1223e73
pip 4: .4.. ...2 .23. 1..., line 3 overlooked_place, 06b79d945e05
pip 5: .42. .... .2.. 4..2, line 6 imagined_number, f16ac9e0c317
pip 6: .... ...2 .3.1 ..23, line 4 reversed_implication, d2c97df7b2eb
pip 7: .13. 1..4 3... ...., line 3 imagined_number, a2d22b3d72cd
pip 8: .... 1..2 .2.3 .3.., line 5 misread_sign, 214a0d9289bb
pip 9: .342 4... ..3. ...., line 4 overlooked_place, 7e1d19b049e3
pip 10: 1... .... .3.2 3..4, line 6 overlooked_number, b72720442279
pip 11: .2.. ...2 3... ..14, line 4 misread_sign, 342fddfa63dd
pip 12: 3... .... .4.1 .24., line 6 imagined_number, 9a328796e226
pip 13: .13. 1..4 3... ...., line 3 overlooked_place, f8f191a89420
pip 14: ...2 .... ...3 321., line 5 reversed_implication, 7ee4d651a3ab
pip 15: ..3. .32. 4... 3..., line 4 overlooked_number, 00c9d4e98fac
pip 16: .3.. ..1. ..3. .1.2, line 6 reversed_implication, 4774307f3aa9
pip 17: .2.. .... .3.1 3..4, line 5 misread_sign, 311fe195bccd
pip 18: ..3. .1.. 4.1. .2.., line 4 overlooked_number, d951546de978
pip 19: 1.3. ..4. .... 4..2, line 4 overlooked_place, 2d8a1981589e
pip 20: 34.. .... ...4 .24., line 3 imagined_number, 2936030a9e04
pip 21: .4.. .... ..13 2.3., line 4 imagined_number, 14f25df7795e
pip 22: .... ...2 ..23 2.3., line 6 misread_sign, 2d60457bf21c
pip 23: 1..3 3.4. ...1 ...., line 4 overlooked_place, 6a0a41c77e6e
pip 24: .142 .3.. .... 1..., line 3 overlooked_number, 848028977000
pip 25: ...4 .... .42. ..12, line 5 reversed_implication, 584b18b67e36
pip 26: ...3 .1.. 4... 2.1., line 4 reversed_implication, ba78a7ae76b0
pip 27: 3... ..3. ..43 1..., line 6 overlooked_number, 96b3541da84e
pip 28: .3.. .... 3.2. ..32, line 3 misread_sign, 610a41d33374
pip 29: .23. ...4 13.. ...., line 4 overlooked_place, 149bdf459fcf
pip 30: 2... .... .32. ..32, line 6 imagined_number, 38393e92f18b
pip 31: ..2. .1.3 4... .4.., line 6 reversed_implication, aea39236db19
pip 32: .4.. 3.1. .... 1..2, line 6 overlooked_number, 173cef478430
pip 33: 3.2. 2... .... 1..3, line 4 misread_sign, 8e4615fa1806
pip 34: ...3 ..1. 4..1 .2.., line 4 overlooked_place, 8c339d2650f5
pip 35: 3... .34. ...1 ..2., line 3 imagined_number, 8c605314beef
pip 36: 3..2 .2.. ...3 .3.., line 3 imagined_number, 7c1dfb2d9180
pip 37: 31.. .... .... .324, line 5 overlooked_number, a9589fb2a708
pip 38: 42.. 2..3 .... .1.., line 6 misread_sign, 4d57831909d0
pip 39: .14. .4.. ...1 3..., line 5 reversed_implication, 608ec4d6fc6e
pip 40: .2.. ...3 .321 ...., line 3 overlooked_place, 682e39fe9057
pip 41: ...4 .3.. ..2. ..43, line 5 overlooked_number, b02518b93100
pip 42: 34.. ..13 .... 2..., line 4 imagined_number, 422472dabf62
pip 43: 1.24 .... ...2 ..1., line 6 reversed_implication, 5b777b9537c8
pip 44: ...1 .... 1.3. .1.2, line 3 overlooked_place, 490cb700dcd4
pip 45: ...4 2.4. .3.. 1..., line 3 misread_sign, 7533e69607fa
pip 46: 2..3 14.. 4... ...., line 3 overlooked_place, 318c82fa31f8
pip 47: .13. 3... ..12 ...., line 6 imagined_number, 85dc17b66ebb
pip 48: .213 ..2. .... 1..., line 4 overlooked_number, 9a812c9fefe1
pip 49: ..32 2... ..1. .1.., line 4 misread_sign, da5e7e8e6b9a
pip 50: .4.. 31.. ...1 2..., line 5 reversed_implication, c7bc6f3dc7d3
pip 51: 2... ...2 .3.. ..14, line 4 imagined_number, 7a40c776bda6
pip 52: .... .1.3 ...4 2.4., line 3 overlooked_number, dd7e951f10b8
pip 53: .... .1.. .4.2 1.2., line 5 reversed_implication, 2fffa76ef5a7
pip 54: 3... ..3. 23.. 4..., line 4 overlooked_place, 44ca478d17be
pip 55: 1... 3... ...2 ..31, line 6 misread_sign, 308fed3cc312
pip 56: .43. .1.. 3... ...2, line 5 imagined_number, f97a3b6bdf66
pip 57: ...2 ...3 .4.. 23.., line 5 overlooked_number, 026f556bb098
pip 58: ..3. .1.. ...4 .2.1, line 6 misread_sign, 1ff18d78b51a
pip 59: .... ...2 ..4. 21.4, line 4 reversed_implication, 771f3e9e43d2
pip 60: .32. .... 21.. 4..., line 3 overlooked_place, 5d8972cf25b6
marnie 1: 5.3.. ...12 .15.. ..... 23..4, line 5 overlooked_place, 603b7d184011
marnie 2: ...51 3.4.5 .4... ....2 .21.., line 3 imagined_number, 8e0dc6405cf7
marnie 3: .4... 1..23 ..34. 52... ..5.., line 8 misread_sign, 09bf0402aa70
marnie 4: .231. ..2.4 ..4.. .5... 1..3., line 6 overlooked_number, 68bc1a84084e
marnie 5: .432. 1.... .1.4. ....5 3..1., line 9 reversed_implication, 54e7e0acc6ac
marnie 6: 2.4.. ...2. ..134 ....5 ..35., line 7 overlooked_number, c90ca93a4185
marnie 7: .4.1. ..4.. 53... .2.4. ..2.3, line 9 reversed_implication, a1a435769a2b
marnie 8: 5.... .5321 ..... .2..3 .34.., line 5 misread_sign, 10c8350b6739
marnie 9: .3... 5..2. 4.1.. ..41. ...53, line 3 overlooked_place, 05a875d1fbc6
marnie 10: .5... 5..32 .3... ..3.5 41..., line 6 imagined_number, a11806b27ce4
marnie 11: 12... ..... ..2.4 .352. .1..5, line 4 imagined_number, 5dad796622cc
marnie 12: .31.. ..... 2...3 5.3.. ..234, line 9 overlooked_place, 4e885b0ad952
marnie 13: .24.. .1.42 .3..4 ...13 ....., line 6 misread_sign, 99be5f49e527
marnie 14: .32.. ...3. .2..5 245.. ....4, line 8 overlooked_number, b51ad97447b4
marnie 15: ....2 .3.1. ..42. ...45 ..35., line 3 reversed_implication, 18222e6331a2
marnie 16: 42.5. ...2. ....2 .3.41 .5..., line 5 imagined_number, 1aa553175287
marnie 17: ..1.2 ..... ....4 .3245 4...3, line 3 overlooked_number, 639730bdfffd
marnie 18: 5.24. .5... 2.... 43... ..51., line 8 misread_sign, be5c9694cd05
marnie 19: ..213 .2.5. ....1 4.... 1..3., line 9 reversed_implication, 7fbf56768c91
marnie 20: ....1 .4.2. ..13. 2..53 ..5.., line 6 overlooked_place, 2530e9140e5b
marnie 21: .1.2. 15... ..2.1 ...3. ..51., line 7 misread_sign, 6887fabb45d6
marnie 22: 15... .1..2 2...4 5.3.. ...3., line 9 imagined_number, eb32b0ded0c6
marnie 23: ..... 2.15. ..2.. 5..13 34..., line 5 overlooked_place, 018ca4714f5f
marnie 24: .1... ..135 ..4.3 ...5. 2.5.., line 4 reversed_implication, 39b17993d789
marnie 25: ..1.. 35... 53..2 ....5 2..3., line 5 overlooked_number, 3bb74fefc81c
marnie 26: ...23 .1.4. .4... 2.4.. 3.5.., line 4 overlooked_place, f71552770011
marnie 27: .1..4 .2.4. .423. ...2. 5...., line 7 imagined_number, b92e960596bb
marnie 28: .2..3 ..425 ..2.4 ..... 4...2, line 3 reversed_implication, 23d4bef259f9
marnie 29: .3... 1...2 .43.. 5.... .1.24, line 5 overlooked_number, d1522c132d6b
marnie 30: 2..4. .5..2 ...2. .1.54 ....5, line 10 misread_sign, e18867c61647
marnie 31: 5...2 4..5. 2..3. .3... ...21, line 8 imagined_number, 17b3b4e88612
marnie 32: .215. ..2.1 ..... 3...2 ..4.5, line 3 reversed_implication, 709c2a01ac4d
marnie 33: ...2. 25... 4.5.. .3..1 .2..3, line 4 misread_sign, 7c149f75ed05
marnie 34: ..5.3 .2... 3..1. ....4 1.34., line 5 overlooked_number, 61e81d8a278f
marnie 35: ..24. ..3.4 34... .2... 5..1., line 8 overlooked_place, 602d2166a3e0
marnie 36: 4.... ..2.. 2.3.4 .1..2 ...21, line 7 reversed_implication, bcfa1606ba69
marnie 37: 5.... ..3.. ....4 41.3. 2.5.3, line 9 overlooked_place, 714de9f08ea7
marnie 38: .4... 21... 5.... ..54. .512., line 6 misread_sign, 90d565ccd94b
marnie 39: ..1.. 513.. 25... ..245 ....., line 3 imagined_number, fa9d742ab8e6
marnie 40: 32... ....5 4.13. 2..5. ...4., line 5 overlooked_number, 966552320c47
marnie 41: 32... ..45. 24... 5.... ...21, line 7 overlooked_number, 3481010f21c9
marnie 42: ..... 15.3. ...53 4.5.. ..2.5, line 3 misread_sign, 38e3800b4f33
marnie 43: ...23 ..... 5.1.4 .4..5 1..4., line 9 imagined_number, e1176d7103cc
marnie 44: .14.. .3..1 .4... 5.31. ...4., line 5 reversed_implication, b1483e9e0b44
marnie 45: ..... ..2.1 3.52. 2...5 .2.4., line 6 overlooked_place, 377c6420dbc1
marnie 46: 3..2. 2..4. ...3. ..1.. 5.4.2, line 4 imagined_number, 01cfe222af89
marnie 47: 5.4.. .3.4. ..32. ..2.. 3.5.., line 4 overlooked_number, d6e13751bc0c
marnie 48: .15.. 5.34. 2.... .5... 43..., line 9 misread_sign, 86cc1d71d176
marnie 49: .4.2. 23..1 3.... ....2 ..41., line 8 overlooked_place, 910b0ed8f866
marnie 50: 3.... 2...5 .1.2. .2.3. 1..4., line 6 reversed_implication, 1e9397d2852b
marnie 51: ..1.. .5.32 3...1 .3..4 4...., line 4 overlooked_number, a07e4fb45485
marnie 52: 21... ..1.4 .4.2. ..24. ..5.., line 8 misread_sign, ade659192344
marnie 53: ..3.1 52.3. ....2 ...1. .45.., line 9 reversed_implication, 884c48632d35
marnie 54: .5..2 52... ...3. 234.. ..5.., line 8 imagined_number, 4d000e3e2d33
marnie 55: 5...1 .2..5 ....2 .4.2. ..13., line 6 overlooked_place, eeeba2d03a9d
marnie 56: .2... ..513 .1.2. 43... ..3.., line 4 overlooked_number, 85390a93ca29
marnie 57: 2...3 ....4 .3.15 ..5.. 51..., line 3 overlooked_place, cc6d75634433
marnie 58: 3.2.. ...42 .2... ..5.. .542., line 8 reversed_implication, f77527f700e8
marnie 59: 3...1 ..... ...1. 1..24 5.4.2, line 7 misread_sign, c2f7e73dad36
marnie 60: .532. ..... ...42 ..1.. .2.35, line 6 imagined_number, 9ee700c2931f
otto 1: ..5.1. .1.4.. 36.... ...34. 4..5.3 .4...2, line 3 misread_sign, 02713410051e
otto 2: 1...63 ...5.4 5.6... ...... .23.5. ..53.2, line 9 overlooked_place, 02b222daf912
otto 3: .3...2 3..5.. ..3.16 2.5... 6..... .2.45., line 11 overlooked_number, 63365cb5bebe
otto 4: .2..6. 6.321. ..5..1 ..2... 3..... 1..3.4, line 7 imagined_number, 755b2ce8c947
otto 5: ...4.1 61.2.4 ..6... 3...45 .3.... 52...., line 5 reversed_implication, 0245762c010b
otto 6: 2..... ..6..2 5416.. .2.3.. ...15. 4..2.., line 6 overlooked_number, cdd11361ca8d
otto 7: 321... .1.25. ..4... .5.32. 6..... 5....3, line 8 reversed_implication, 0ee7ac491da5
otto 8: ...65. .32... .6.43. 2.53.. ..6..1 .....4, line 3 imagined_number, bc011066d6c7
otto 9: 2..54. 62.1.. .53... .....1 ...4.. .423.., line 12 overlooked_place, 0744b8d2b448
otto 10: .456.2 .2..5. 2.6.3. .1.... 4..2.. ..3..., line 10 misread_sign, 2b7be27ee886
otto 11: ..4... 4..3.5 .6.2.4 1....2 .3.... .2.4.3, line 3 misread_sign, 688d67988215
otto 12: 5..23. ..4..3 ....5. .6.... 4....1 .36.24, line 8 overlooked_place, abcb26f970e1
otto 13: 4...3. .6.2.3 ..4... 1.64.. 2.3... ....26, line 5 imagined_number, 0363a40c5374
otto 14: .4..5. 5....4 1.2... ..4.32 .3..2. ..54.., line 10 overlooked_number, c4d43e67dacf
otto 15: 13...6 ...3.. 5.3.2. ...4.. ..5.4. .4..13, line 12 reversed_implication, c6d266ee71ff
otto 16: .162.. ..3... ..2..5 46..3. .2..4. .3..6., line 5 misread_sign, 08d8dc7e6a86
otto 17: 1....2 ....24 .6.5.. ..2.65 4.3... .36..., line 3 reversed_implication, 36520e9dcf95
otto 18: .2413. 45.... ...... ...342 2....6 ....21, line 9 imagined_number, c0c990a7b196
otto 19: 5..... ..3..2 ...52. .41... 6..2.3 ..6354, line 7 overlooked_number, e02bcde2bf6c
otto 20: .1.... 2.1.43 5.6... .5.4.. ..2..4 3....5, line 12 overlooked_place, 3cf64028fd8c
otto 21: ...3.. ...145 5214.. .325.. ..5.2. .....3, line 9 misread_sign, 4628894b8216
otto 22: .4..1. ...3.2 .52.3. 63.... 2..... ...541, line 6 overlooked_place, 21a28b923191
otto 23: ..1.35 5...23 6..3.1 ...... 2....6 .3.45., line 8 overlooked_number, 46a4ffd768cc
otto 24: 4...31 ...5.2 ..64.. 52..4. .4.2.. ..1..., line 4 reversed_implication, bf5169c1878a
otto 25: 4.16.3 .2...6 6....4 .4...2 ...25. ....3., line 11 imagined_number, 34272451d652
otto 26: 3.6.5. ...3.. .....4 2.1... .25.4. ..25.6, line 11 overlooked_number, d5a2f3c4b171
otto 27: .36.2. ...351 .6...3 ..2... 2..1.. .5.6.., line 8 overlooked_place, 3165d6a469c4
otto 28: .1..5. ..1.3. .2...4 .634.. .4..13 ...6.., line 10 imagined_number, 9c9ababa2f86
otto 29: 3...42 ..5... ...23. 5....3 1.4... .4.61., line 4 misread_sign, 9b5041fa26b1
otto 30: ..2.1. 42..5. 2..4.. ..3... .5.13. 5....4, line 5 reversed_implication, c799081705cb
otto 31: ..261. ....65 ..3... .3.1.. .6.2.4 15.4.., line 8 overlooked_place, e2432e303602
otto 32: 5...3. ..35.2 4....5 6.4.2. ...36. .12..., line 5 misread_sign, 2cd39eb5abce
otto 33: 1...2. 5.2.4. ..34.2 .6..5. ..56.. .1...3, line 11 reversed_implication, c2df438c5647
otto 34: 1.3..4 4..52. ..54.. .6.2.. 25.... ....63, line 6 imagined_number, 49be2ec23720
otto 35: 5..3.1 2..... ..4... ..3514 3.1.4. .6...., line 10 overlooked_number, d46f52768227
otto 36: 5..... .1..46 ..62.1 .35... ...1.3 641..., line 7 reversed_implication, 59f7ad5d33bc
otto 37: .5436. ..3... ..1.42 5..... .2.... ..51.3, line 12 overlooked_place, bc99a23f03ee
otto 38: 1.3... ...4.. ....31 .6.32. .26..4 5....6, line 6 misread_sign, fc6f927a73e4
otto 39: 5..1.2 1..3.5 4.2... .4...3 ..356. ......, line 10 imagined_number, 10273527383d
otto 40: 6.5... 3...4. 26..34 .2.3.5 .....2 .3...., line 3 overlooked_number, c55dc14e90db
otto 41: ....23 4.56.. 2.4... ....6. .32..1 ...154, line 5 overlooked_place, 015cfa68d9a9
otto 42: ...415 .2.5.. ..423. .1.... 36.... ..3.52, line 8 imagined_number, 7415eb8a72e3
otto 43: 5..34. ..3.2. ...25. 2....3 ...6.4 6....5, line 4 misread_sign, 5b2c143c9c41
otto 44: ...1.3 ..4316 .1..6. ..3.54 2..5.. .5...., line 9 overlooked_number, 166d9efe2d77
otto 45: .....6 ...6.3 ..1.6. .4.12. 26..4. 53...., line 11 reversed_implication, d4a7e3a6e40e
otto 46: .4...1 ..5... .5.23. 2..... 5.1..3 4..3.6, line 3 misread_sign, 89db4bcd7589
otto 47: 564..2 1..... .3621. ..2... .4...3 .2.3.., line 6 overlooked_place, 5e72eec93260
otto 48: 6..... ..2..3 .6...2 .2..5. 3...15 ..453., line 10 overlooked_number, 5ca596a635bc
otto 49: ..3165 ..25.. .1.4.. 5..34. .45... 3....., line 12 imagined_number, cfebeb801ee1
otto 50: .542.3 62.3.. .3.42. 3..... ..6... ....1., line 8 reversed_implication, 7b138b9f5e71
otto 51: 4.1.2. .4..1. .....3 .263.. .532.1 ......, line 10 misread_sign, 48745ad85a89
otto 52: 5..3.. 6....3 3..46. ...234 43.... ...1.., line 7 reversed_implication, 50e6f6a9b598
otto 53: ..5.43 ...... .52... 4..2.1 3..5.. ...132, line 11 imagined_number, 316228cc998a
otto 54: ..2..5 ...156 ....3. .5.6.. .264.. ..4.2., line 4 overlooked_place, a54aabfb62e4
otto 55: 43...6 ..1.6. .....3 .1..52 5..4.. ..6235, line 6 overlooked_number, 0da2aa7ff435
otto 56: 14.3.. 2...6. ..45.. .12..5 .3.... ...43., line 11 overlooked_place, bc9e80579d57
otto 57: .5.1.2 3....5 ...6.4 2....3 .4.3.. .2.5.., line 7 overlooked_number, 4706f133831a
otto 58: .....6 ...2.. 14..5. .6.1.. 5...14 4.2.6., line 4 reversed_implication, 2b4bd52a0dfe
otto 59: ..3..2 5..4.3 .2.1.. 24..1. 4...3. ..2..., line 9 imagined_number, 9d2e6fa29a28
otto 60: .3..4. 4....3 ...152 ..2... 2.4..1 .6.3.., line 6 misread_sign, 69a2f0223bff
vera 1: ..2.. ...15 .3... ..... ...3., line 8 false_pair, 13d0fe6a3b91
vera 2: ....4 2..51 ..... 4.3.. ...3., line 4 unforced_step, 5a42a8d3e7b2
vera 3: ....4 .13.. ..... ....2 ...3., line 7 unforced_step, fdaf8947735d
vera 4: .5.2. ..2.. .2... ..3.. ....4, line 9 false_pair, 461014f5f1a0
vera 5: ...2. ..... 135.. ....5 3.2.., line 3 unforced_step, a213428e4385
vera 6: 412.. .4... ..... 3...5 ....., line 7 reversed_implication, c1b9cfc3cc87
vera 7: ...2. 41... ..3.. ....5 .4..., line 6 overlooked_place, 00ac672bcec2
vera 8: ...4. ..3.. ....3 1..3. 4...., line 9 reversed_implication, 6a1e84387cf3
vera 9: 3.... 4.... ..32. ...42 ....., line 3 false_pair, b333ea752afb
vera 10: ..... ...5. 431.. ....2 3...., line 4 missed_case, c265cc9d06a3
vera 11: ....2 ....4 ..2.. ..... .54.., line 6 unforced_step, 0c718c301a20
vera 12: ...3. ..... 3..2. ..3.. ..2.., line 11 false_pair, d72773603060
vera 13: ..2.3 ....4 ..... ..3.. 3..1., line 7 overlooked_number, 1cd85598ba2c
vera 14: ..1.. ....5 ..... .241. 3..4., line 11 overlooked_place, 3780109dc058
vera 15: ..... ..32. ...3. 5.... .2..., line 7 missed_case, 49874031129d
vera 16: 52... ....2 ..... 1.... ..4.., line 12 overlooked_number, 154e94ececf5
vera 17: .5..2 ..... ..... ..12. ....1, line 13 unforced_step, 740addade885
vera 18: .2.3. 1...3 .54.. ..... ....., line 10 overlooked_number, 5eeafc23800c
vera 19: ..4.1 1.... 3.1.. ...4. .3..., line 5 misread_sign, 5b2880e463dd
vera 20: ..... .1..5 ...42 ..... 4...., line 11 missed_case, c9dd055a6a38
vera 21: 13.4. ..5.3 ..... ..... ....2, line 10 missed_case, 1edee94c363b
vera 22: ..... 3.... .4... 1...4 ..2.., line 12 false_pair, 7ef9e3d51e27
vera 23: ..4.. ....5 24... ..21. ...4., line 3 misread_sign, 0a4629e0ccb7
vera 24: 4..2. ..... 5.... .3... ....4, line 9 unforced_step, 22327d987b77
vera 25: 4...1 ....4 ..3.. 3..2. .5..., line 3 overlooked_place, 29180ea3f67c
vera 26: ...3. ..1.. ..52. ..... 3...4, line 13 misread_sign, a96ea426a15d
vera 27: .5... ....1 2.3.. ...3. ....., line 13 overlooked_place, abb9b24c7eb4
vera 28: ....4 ..2.. ..4.. .5..2 2...1, line 4 imagined_number, bb926ab16c16
vera 29: ..... 4.... ...4. ..45. 341.., line 5 overlooked_number, 7fbfb35a1f39
vera 30: 4.3.. ...2. ....3 .4... .2..., line 6 imagined_number, bf5b21dd14b5
vera 31: ....3 ..4.. ..... 4.... .31.4, line 8 overlooked_place, 56d1e58fd1ab
vera 32: .2... ..... ....4 .14.. ...4., line 11 unforced_step, 6a4efb58fe53
vera 33: ..... .3... ..2.. 2.... 3...4, line 12 reversed_implication, 2f8064bc65e5
vera 34: ..... ...24 .2... ..1.. ..4.., line 8 misread_sign, 3bbdff5c990a
vera 35: ...3. ....2 4.1.. ....5 ....., line 13 false_pair, 44bfe4d85271
vera 36: ...3. 1..4. 3...1 ..... ...23, line 7 false_pair, 5c2b777e2108
vera 37: 3...5 ..2.. 2.3.. ..... .1.3., line 3 overlooked_number, 1a212b7b5f13
vera 38: ..3.. 2.... ..1.. .2.1. ...5., line 12 missed_case, 946d2a1c1d15
vera 39: ...23 ..5.. ..... .23.. ....., line 6 missed_case, cd2393cbef99
vera 40: ...14 ..... ..5.. ....2 .2..., line 11 imagined_number, aee1d176d088
vera 41: ..... ..41. .2... 352.. ...2., line 5 false_pair, 72cade4aff3e
vera 42: .4.1. ....1 .2... 5.3.. ...4., line 3 unforced_step, 168fc588e882
vera 43: .43.. ....4 ..2.. .3... 1...., line 5 unforced_step, c3c34eb2d12e
vera 44: 4...3 25... ..... ...2. ....., line 9 missed_case, 4ead817bb330
vera 45: .5.1. 1.... 2.... ..... ...4., line 8 missed_case, 9544124ef02c
vera 46: 35.1. ..3.. ...4. ..... 4...., line 4 reversed_implication, 89320ca17ad2
vera 47: 4.3.. ....1 .3... .1... 5...., line 10 false_pair, ff62b86d7555
vera 48: 14... ..42. 5.... ..3.. 4...., line 4 false_pair, 9b6665200a2e
vera 49: 3...4 23... ..4.3 .4... ....., line 9 imagined_number, 201fc0c4a46b
vera 50: .4... ..... .12.. ...5. ..4.., line 10 unforced_step, 0fb3a07415fe
vera 51: ..23. .2... ....4 3.... .3..., line 6 false_pair, ca325b11d372
vera 52: ..2.5 ..41. 4.... .1... ....., line 8 unforced_step, 7a8c2ae13901
vera 53: ...4. ..... 1.4.. 3...2 ...2., line 5 missed_case, b7ec6e53dc11
vera 54: ....3 ..32. ..... 1..54 3...., line 3 false_pair, 66fb12aeff15
vera 55: ..5.. ....4 4...2 .3... ...1., line 10 misread_sign, c8002cc05512
vera 56: ..5.. ...4. ..2.. ....2 1...3, line 3 reversed_implication, b2702d88511b
vera 57: .2... ...1. 5...2 4.... .3..., line 3 missed_case, b7c29326b35a
vera 58: 4.2.. ...1. 5.... .34.. .1..., line 3 missed_case, 01d8a036175d
vera 59: .4... .32.. ....5 4.... ....., line 13 missed_case, 268f61e50e79
vera 60: ..5.. .3.1. 4.... ..... 2...., line 12 unforced_step, ea7912061a02
