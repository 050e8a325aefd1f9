seller_id,seller_name,category,date,orders,returns
S-1001,Özgür Züccaciye,Ev ve Yaşam,2026-11-30,203,24
S-1001,Özgür Züccaciye,Ev ve Yaşam,2026-12-24,36,0
S-1001,Özgür Züccaciye,Giyim,2026-11-30,86,25
S-1002,Erguvan Züccaciye,Ev ve Yaşam,2026-11-30,2502,184
S-1002,Erguvan Züccaciye,Ev ve Yaşam,2026-12-24,441,5
S-1002,Erguvan Züccaciye,Giyim,2026-11-30,765,227
S-1003,Erguvan Kundura,Ayakkabı,2026-11-30,417,97
S-1003,Erguvan Kundura,Ayakkabı,2026-12-24,74,8
S-1004,Zeytin Kozmetik,Kozmetik,2026-11-30,62,3
S-1004,Zeytin Kozmetik,Kozmetik,2026-12-24,11,0
S-1005,Papatya Teknoloji,Elektronik,2026-11-30,595,114
S-1005,Papatya Teknoloji,Elektronik,2026-12-24,105,6
S-1005,Papatya Teknoloji,Ev ve Yaşam,2026-11-30,192,30
S-1005,Papatya Teknoloji,Kitap,2026-11-30,261,11
S-1006,Turna Züccaciye,Ev ve Yaşam,2026-11-30,99,7
S-1006,Turna Züccaciye,Ev ve Yaşam,2026-12-24,17,1
S-1006,Turna Züccaciye,Giyim,2026-11-30,26,2
S-1007,Papatya Kitabevi,Kitap,2026-11-30,18,0
S-1007,Papatya Kitabevi,Kitap,2026-12-24,3,0
S-1007,Papatya Kitabevi,Ev ve Yaşam,2026-11-30,4,0
S-1008,Lale Kitabevi,Kitap,2026-11-30,27,0
S-1008,Lale Kitabevi,Kitap,2026-12-24,5,0
S-1009,Dicle Ev,Ev ve Yaşam,2026-11-30,37,1
S-1009,Dicle Ev,Ev ve Yaşam,2026-12-24,7,0
S-1009,Dicle Ev,Kozmetik,2026-11-30,16,2
S-1009,Dicle Ev,Giyim,2026-11-30,4,2
S-1010,Ihlamur Sahaf,Kitap,2026-11-30,700,28
S-1010,Ihlamur Sahaf,Kitap,2026-12-24,123,1
S-1010,Ihlamur Sahaf,Ev ve Yaşam,2026-11-30,88,7
S-1011,Ege Kozmetik,Kozmetik,2026-11-30,46,3
S-1011,Ege Kozmetik,Kozmetik,2026-12-24,8,0
S-1011,Ege Kozmetik,Giyim,2026-11-30,16,5
S-1011,Ege Kozmetik,Ev ve Yaşam,2026-11-30,15,1
S-1012,Boğaziçi Teknoloji,Elektronik,2026-11-30,2884,249
S-1012,Boğaziçi Teknoloji,Elektronik,2026-12-24,509,12
S-1013,Martı Kundura,Ayakkabı,2026-11-30,620,144
S-1013,Martı Kundura,Ayakkabı,2026-12-24,109,7
S-1013,Martı Kundura,Giyim,2026-11-30,122,27
S-1014,Ihlamur Kundura,Ayakkabı,2026-11-30,480,106
S-1014,Ihlamur Kundura,Ayakkabı,2026-12-24,85,6
S-1015,Ilgaz Ev,Ev ve Yaşam,2026-11-30,86,6
S-1015,Ilgaz Ev,Ev ve Yaşam,2026-12-24,15,1
S-1015,Ilgaz Ev,Giyim,2026-11-30,25,7
S-1016,Gökçe Moda,Giyim,2026-11-30,558,158
S-1016,Gökçe Moda,Giyim,2026-12-24,98,17
S-1017,Ihlamur Teknoloji,Elektronik,2026-11-30,5519,501
S-1017,Ihlamur Teknoloji,Elektronik,2026-12-24,974,26
S-1017,Ihlamur Teknoloji,Kitap,2026-11-30,692,23
S-1018,Dicle Teknoloji,Elektronik,2026-11-30,2210,277
S-1018,Dicle Teknoloji,Elektronik,2026-12-24,390,15
S-1018,Dicle Teknoloji,Ev ve Yaşam,2026-11-30,796,80
S-1019,Zeytin Sahaf,Kitap,2026-11-30,4345,142
S-1019,Zeytin Sahaf,Kitap,2026-12-24,767,6
S-1020,Güneş Kozmetik,Kozmetik,2026-11-30,24,1
S-1020,Güneş Kozmetik,Kozmetik,2026-12-24,4,0
S-1021,Kardelen Sahaf,Kitap,2026-11-30,825,26
S-1021,Kardelen Sahaf,Kitap,2026-12-24,146,2
S-1022,Pınar Moda,Giyim,2026-11-30,226,73
S-1022,Pınar Moda,Giyim,2026-12-24,40,2
S-1023,Nar Züccaciye,Ev ve Yaşam,2026-11-30,159,12
S-1023,Nar Züccaciye,Ev ve Yaşam,2026-12-24,28,1
S-1024,Şafak Teknoloji,Elektronik,2026-11-30,75,8
S-1024,Şafak Teknoloji,Elektronik,2026-12-24,13,1
S-1024,Şafak Teknoloji,Ev ve Yaşam,2026-11-30,31,3
S-1025,Çınar Teknoloji,Elektronik,2026-11-30,510,34
S-1025,Çınar Teknoloji,Elektronik,2026-12-24,90,3
S-1025,Çınar Teknoloji,Kitap,2026-11-30,202,7
S-1026,Işık Teknoloji,Elektronik,2026-11-30,121,7
S-1026,Işık Teknoloji,Elektronik,2026-12-24,21,0
S-1026,Işık Teknoloji,Kitap,2026-11-30,30,1
S-1027,Dicle Sahaf,Kitap,2026-11-30,25,1
S-1027,Dicle Sahaf,Kitap,2026-12-24,4,0
S-1027,Dicle Sahaf,Ev ve Yaşam,2026-11-30,5,2
S-1028,Çınar Kundura,Ayakkabı,2026-11-30,350,94
S-1028,Çınar Kundura,Ayakkabı,2026-12-24,62,5
S-1029,Mercan Sahaf,Kitap,2026-11-30,33,1
S-1029,Mercan Sahaf,Kitap,2026-12-24,6,0
S-1029,Mercan Sahaf,Ev ve Yaşam,2026-11-30,10,2
S-1030,Şafak Ev,Ev ve Yaşam,2026-11-30,136,21
S-1030,Şafak Ev,Ev ve Yaşam,2026-12-24,24,1
S-1031,Defne Kozmetik,Kozmetik,2026-11-30,51,3
S-1031,Defne Kozmetik,Kozmetik,2026-12-24,9,0
S-1031,Defne Kozmetik,Ev ve Yaşam,2026-11-30,17,2
S-1032,Çınar Butik,Giyim,2026-11-30,1237,367
S-1032,Çınar Butik,Giyim,2026-12-24,218,29
S-1033,Ilgaz Butik,Giyim,2026-11-30,30,10
S-1033,Ilgaz Butik,Giyim,2026-12-24,5,0
S-1033,Ilgaz Butik,Ayakkabı,2026-11-30,9,1
S-1033,Ilgaz Butik,Kozmetik,2026-11-30,10,1
S-1034,Güneş Sahaf,Kitap,2026-11-30,4293,124
S-1034,Güneş Sahaf,Kitap,2026-12-24,758,5
S-1034,Güneş Sahaf,Ev ve Yaşam,2026-11-30,962,61
S-1035,Poyraz Kitabevi,Kitap,2026-11-30,51,1
S-1035,Poyraz Kitabevi,Kitap,2026-12-24,9,0
S-1036,Pınar Sahaf,Kitap,2026-11-30,24,1
S-1036,Pınar Sahaf,Kitap,2026-12-24,4,0
S-1036,Pınar Sahaf,Ev ve Yaşam,2026-11-30,12,0
S-1037,Zeytin Teknoloji,Elektronik,2026-11-30,337,44
S-1037,Zeytin Teknoloji,Elektronik,2026-12-24,59,0
S-1037,Zeytin Teknoloji,Kitap,2026-11-30,81,0
S-1038,Meltem Teknoloji,Elektronik,2026-11-30,22,1
S-1038,Meltem Teknoloji,Elektronik,2026-12-24,4,0
S-1039,Fırat Züccaciye,Ev ve Yaşam,2026-11-30,31,1
S-1039,Fırat Züccaciye,Ev ve Yaşam,2026-12-24,6,0
S-1039,Fırat Züccaciye,Kozmetik,2026-11-30,7,1
S-1039,Fırat Züccaciye,Giyim,2026-11-30,6,3
S-1040,Kardelen Kozmetik,Kozmetik,2026-11-30,132,6
S-1040,Kardelen Kozmetik,Kozmetik,2026-12-24,23,1
S-1041,Özgür Butik,Giyim,2026-11-30,3305,993
S-1041,Özgür Butik,Giyim,2026-12-24,583,70
S-1042,Yakamoz Ev,Ev ve Yaşam,2026-11-30,27,1
S-1042,Yakamoz Ev,Ev ve Yaşam,2026-12-24,5,0
S-1042,Yakamoz Ev,Kozmetik,2026-11-30,9,0
S-1043,Meltem Sahaf,Kitap,2026-11-30,21,0
S-1043,Meltem Sahaf,Kitap,2026-12-24,4,0
S-1044,Mercan Moda,Giyim,2026-11-30,4420,1747
S-1044,Mercan Moda,Giyim,2026-12-24,780,120
S-1044,Mercan Moda,Kozmetik,2026-11-30,1659,112
S-1045,Ilgaz Kundura,Ayakkabı,2026-11-30,3574,836
S-1045,Ilgaz Kundura,Ayakkabı,2026-12-24,631,68
S-1045,Ilgaz Kundura,Giyim,2026-11-30,1694,537
S-1046,Papatya Kozmetik,Kozmetik,2026-11-30,6126,327
S-1046,Papatya Kozmetik,Kozmetik,2026-12-24,1081,14
S-1047,Turna Kundura,Ayakkabı,2026-11-30,1445,367
S-1047,Turna Kundura,Ayakkabı,2026-12-24,255,25
S-1048,Şafak Butik,Giyim,2026-11-30,43,15
S-1048,Şafak Butik,Giyim,2026-12-24,8,1
S-1049,Yakamoz Sahaf,Kitap,2026-11-30,79,2
S-1049,Yakamoz Sahaf,Kitap,2026-12-24,14,0
S-1050,Erguvan Teknoloji,Elektronik,2026-11-30,257,24
S-1050,Erguvan Teknoloji,Elektronik,2026-12-24,45,3
S-1051,Güneş Moda,Giyim,2026-11-30,13,3
S-1051,Güneş Moda,Giyim,2026-12-24,2,0
S-1051,Güneş Moda,Ayakkabı,2026-11-30,3,0
S-1051,Güneş Moda,Kozmetik,2026-11-30,6,0
S-1052,Defne Kitabevi,Kitap,2026-11-30,362,4
S-1052,Defne Kitabevi,Kitap,2026-12-24,64,0
S-1052,Defne Kitabevi,Ev ve Yaşam,2026-11-30,60,1
S-1053,Ilgaz Sahaf,Kitap,2026-11-30,139,5
S-1053,Ilgaz Sahaf,Kitap,2026-12-24,25,0
S-1053,Ilgaz Sahaf,Ev ve Yaşam,2026-11-30,59,5
S-1054,Güneş Züccaciye,Ev ve Yaşam,2026-11-30,54,5
S-1054,Güneş Züccaciye,Ev ve Yaşam,2026-12-24,10,0
S-1055,Pınar Kitabevi,Kitap,2026-11-30,1434,48
S-1055,Pınar Kitabevi,Kitap,2026-12-24,253,5
S-1056,Kardelen Teknoloji,Elektronik,2026-11-30,2438,205
S-1056,Kardelen Teknoloji,Elektronik,2026-12-24,430,11
S-1056,Kardelen Teknoloji,Kitap,2026-11-30,974,25
S-1057,Dicle Moda,Giyim,2026-11-30,76,25
S-1057,Dicle Moda,Giyim,2026-12-24,13,0
S-1058,Papatya Butik,Giyim,2026-11-30,198,55
S-1058,Papatya Butik,Giyim,2026-12-24,35,1
S-1059,Martı Teknoloji,Elektronik,2026-11-30,357,52
S-1059,Martı Teknoloji,Elektronik,2026-12-24,63,3
S-1059,Martı Teknoloji,Ev ve Yaşam,2026-11-30,107,12
S-1059,Martı Teknoloji,Kitap,2026-11-30,36,1
S-1060,Kardelen Kitabevi,Kitap,2026-11-30,198,4
S-1060,Kardelen Kitabevi,Kitap,2026-12-24,35,0
S-1060,Kardelen Kitabevi,Ev ve Yaşam,2026-11-30,74,5
S-1061,Boğaziçi Kozmetik,Kozmetik,2026-11-30,5115,250
S-1061,Boğaziçi Kozmetik,Kozmetik,2026-12-24,903,18
S-1062,Çınar Ev,Ev ve Yaşam,2026-11-30,338,25
S-1062,Çınar Ev,Ev ve Yaşam,2026-12-24,60,3
S-1062,Çınar Ev,Giyim,2026-11-30,38,14
S-1063,Şafak Kundura,Ayakkabı,2026-11-30,98,20
S-1063,Şafak Kundura,Ayakkabı,2026-12-24,17,2
S-1064,Martı Butik,Giyim,2026-11-30,507,169
S-1064,Martı Butik,Giyim,2026-12-24,89,6
S-1064,Martı Butik,Kozmetik,2026-11-30,246,13
S-1065,Yıldız Kozmetik,Kozmetik,2026-11-30,3682,189
S-1065,Yıldız Kozmetik,Kozmetik,2026-12-24,650,10
S-1065,Yıldız Kozmetik,Giyim,2026-11-30,874,285
S-1065,Yıldız Kozmetik,Ev ve Yaşam,2026-11-30,1222,87
S-1066,Erguvan Butik,Giyim,2026-11-30,770,249
S-1066,Erguvan Butik,Giyim,2026-12-24,136,13
S-1066,Erguvan Butik,Ayakkabı,2026-11-30,335,82
S-1067,Poyraz Kundura,Ayakkabı,2026-11-30,1615,213
S-1067,Poyraz Kundura,Ayakkabı,2026-12-24,285,20
S-1068,Papatya Züccaciye,Ev ve Yaşam,2026-11-30,3962,285
S-1068,Papatya Züccaciye,Ev ve Yaşam,2026-12-24,699,18
S-1068,Papatya Züccaciye,Kozmetik,2026-11-30,1903,107
S-1068,Papatya Züccaciye,Giyim,2026-11-30,1944,608
S-1069,Meltem Kitabevi,Kitap,2026-11-30,156,3
S-1069,Meltem Kitabevi,Kitap,2026-12-24,28,1
S-1070,Zeytin Ev,Ev ve Yaşam,2026-11-30,139,8
S-1070,Zeytin Ev,Ev ve Yaşam,2026-12-24,24,2
S-1070,Zeytin Ev,Giyim,2026-11-30,62,17
S-1071,Kardelen Ev,Ev ve Yaşam,2026-11-30,36,5
S-1071,Kardelen Ev,Ev ve Yaşam,2026-12-24,6,0
S-1071,Kardelen Ev,Kozmetik,2026-11-30,17,0
S-1072,Pınar Ev,Ev ve Yaşam,2026-11-30,765,27
S-1072,Pınar Ev,Ev ve Yaşam,2026-12-24,135,1
S-1072,Pınar Ev,Kozmetik,2026-11-30,136,3
S-1072,Pınar Ev,Giyim,2026-11-30,128,21
S-1073,Çınar Kozmetik,Kozmetik,2026-11-30,1528,83
S-1073,Çınar Kozmetik,Kozmetik,2026-12-24,270,6
S-1074,Ege Teknoloji,Elektronik,2026-11-30,1745,161
S-1074,Ege Teknoloji,Elektronik,2026-12-24,308,9
S-1074,Ege Teknoloji,Ev ve Yaşam,2026-11-30,365,18
S-1074,Ege Teknoloji,Kitap,2026-11-30,548,20
S-1075,Meltem Züccaciye,Ev ve Yaşam,2026-11-30,142,10
S-1075,Meltem Züccaciye,Ev ve Yaşam,2026-12-24,25,1
S-1075,Meltem Züccaciye,Giyim,2026-11-30,71,25
S-1076,İpek Kitabevi,Kitap,2026-11-30,17,1
S-1076,İpek Kitabevi,Kitap,2026-12-24,3,0
S-1077,Pınar Kundura,Ayakkabı,2026-11-30,362,91
S-1077,Pınar Kundura,Ayakkabı,2026-12-24,64,3
S-1078,Zeytin Moda,Giyim,2026-11-30,61,19
S-1078,Zeytin Moda,Giyim,2026-12-24,11,1
S-1079,Ilgaz Moda,Giyim,2026-11-30,149,42
S-1079,Ilgaz Moda,Giyim,2026-12-24,26,4
S-1079,Ilgaz Moda,Kozmetik,2026-11-30,48,2
S-1080,Özgür Moda,Giyim,2026-11-30,43,10
S-1080,Özgür Moda,Giyim,2026-12-24,8,2
S-1080,Özgür Moda,Kozmetik,2026-11-30,11,0
S-1081,Meltem Ev,Ev ve Yaşam,2026-11-30,6868,483
S-1081,Meltem Ev,Ev ve Yaşam,2026-12-24,1212,24
S-1082,Papatya Kundura,Ayakkabı,2026-11-30,324,83
S-1082,Papatya Kundura,Ayakkabı,2026-12-24,57,2
S-1083,Sedir Sahaf,Kitap,2026-11-30,550,19
S-1083,Sedir Sahaf,Kitap,2026-12-24,97,1
S-1083,Sedir Sahaf,Ev ve Yaşam,2026-11-30,154,15
S-1084,Zeytin Butik,Giyim,2026-11-30,841,246
S-1084,Zeytin Butik,Giyim,2026-12-24,148,13
S-1085,Işık Kundura,Ayakkabı,2026-11-30,816,214
S-1085,Işık Kundura,Ayakkabı,2026-12-24,144,12
S-1086,Ilgaz Teknoloji,Elektronik,2026-11-30,3700,341
S-1086,Ilgaz Teknoloji,Elektronik,2026-12-24,653,26
S-1086,Ilgaz Teknoloji,Ev ve Yaşam,2026-11-30,504,30
S-1087,Sedir Moda,Giyim,2026-11-30,117,36
S-1087,Sedir Moda,Giyim,2026-12-24,21,2
S-1087,Sedir Moda,Ayakkabı,2026-11-30,57,15
S-1087,Sedir Moda,Kozmetik,2026-11-30,23,2
S-1088,Defne Teknoloji,Elektronik,2026-11-30,4953,412
S-1088,Defne Teknoloji,Elektronik,2026-12-24,874,24
S-1088,Defne Teknoloji,Ev ve Yaşam,2026-11-30,1120,69
S-1088,Defne Teknoloji,Kitap,2026-11-30,1652,41
S-1089,Sedir Kitabevi,Kitap,2026-11-30,47,3
S-1089,Sedir Kitabevi,Kitap,2026-12-24,8,0
S-1090,Erguvan Moda,Giyim,2026-12-24,2,0
