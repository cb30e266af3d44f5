{"born":{"sizes":[110,100,100,100,110,90,90,100,110]},"seed":669096,"hue":277,"ranges":[{"part":"ears","low":270},{"part":"horns","low":140}],"answer":[[344,398,450,454,506,560],[],[390,445,499,502,214,376,538,700,862,1024,1186,1348,1510,1672,1834,1996],[268,376,484,592,700,862,970,1078,1186,1294,1402,1564,1672,1780,1888,1996],[268,268,268,268,268,1996,1996,1996,1996,1996,1996,2050,2050,2050,2050,2050]]}
{"born":{"sizes":[90,110,90,110,110,90,100,90,100]},"seed":960759,"hue":5,"ranges":[{"part":"snout","low":160},{"part":"tail","low":240}],"answer":[[952,1006,1060,1114],[712,766,820,822],[213,321,429,537,699,807,915,1023,1185,1293,1401,1509,1671,1779,1887,1995],[267,375,483,591,699,861,969,1077,1185,1293,1401,1563,1671,1779,1887,1995],[213,213,213,213,267,267,267,267,1995,1995,1995,1995,2049,2049,2049,2049]]}
{"born":{"sizes":[110,100,90,100,100,100,90,110,110]},"seed":754507,"hue":282,"ranges":[{"part":"horns","low":140},{"part":"wings","low":210}],"answer":[[674,729,783,837],[390,444,499,502,213,375,537,699,861,1023,1185,1347,1509,1671,1833,1995],[267,375,483,591,699,861,969,1077,1185,1293,1401,1563,1671,1779,1887,1995],[213,213,213,213,267,267,267,267,1995,1995,1995,1995,2049,2049,2049,2049]]}
{"born":{"sizes":[90,110,100,110,90,100,100,110,90]},"seed":617340,"hue":329,"ranges":[{"part":"ears","low":130},{"part":"snout","low":210}],"answer":[[660,714,767,821],[396,451,504,560,266,428,590,752,914,1076,1184,1346,1508,1670,1832,1994],[320,428,536,644,752,860,968,1076,1238,1346,1454,1562,1670,1778,1886,1994],[266,266,266,266,320,320,320,320,1994,1994,1994,1994,2048,2048,2048,2048]]}
{"born":{"sizes":[90,100,100,110,100,110,100,110,100]},"seed":740303,"hue":7,"ranges":[{"part":"horns","low":230},{"part":"snout","low":170}],"answer":[[339,392,445,499],[659,713,768,822],[212,320,428,536,698,806,914,1022,1184,1292,1400,1508,1670,1778,1886,1994],[320,428,536,644,752,860,968,1076,1238,1346,1454,1562,1670,1778,1886,1994],[2048,2048,2048,2048,2048,2048,2048,2048,2048,2048,2048,2048,2048,2048,2048,2048]]}
{"born":{"sizes":[100,110,100,100,90,100,110,110,100]},"seed":448236,"hue":12,"ranges":[{"part":"ears","low":230},{"part":"snout","low":180}],"answer":[[344,398,450,454,507,561],[659,766,768,822],[267,375,483,591,699,861,969,1077,1185,1293,1401,1563,1671,1779,1887,1995],[321,429,537,645,753,861,969,1077,1239,1347,1455,1563,1671,1779,1887,1995],[1995,1995,1995,1995,1995,1995,1995,1995,2049,2049,2049,2049,2049,2049,2049,2049]]}
{"born":{"sizes":[110,90,110,110,110,110,90,90,100]},"seed":880850,"hue":303,"ranges":[{"part":"snout","low":160},{"part":"tail","low":260}],"answer":[[952,1006,1061,1115],[],[712,714,768,821,268,430,592,754,916,1078,1186,1348,1510,1672,1834,1996],[322,430,538,646,754,862,970,1078,1240,1348,1456,1564,1672,1780,1888,1996],[322,322,322,322,322,1996,1996,1996,1996,1996,1996,2050,2050,2050,2050,2050]]}
{"born":{"sizes":[100,110,100,90,110,90,90,90,110]},"seed":26996,"hue":43,"ranges":[{"part":"wings","low":250},{"part":"tail","low":150}],"answer":[[674,780,784,838],[],[950,1004,1058,1112,265,427,589,751,913,1075,1183,1345,1507,1669,1831,1993],[319,427,535,643,751,859,967,1075,1237,1345,1453,1561,1669,1777,1885,1993],[319,319,319,319,319,1993,1993,1993,1993,1993,1993,2047,2047,2047,2047,2047]]}
{"born":{"sizes":[110,110,110,90,90,90,100,90,90]},"seed":238154,"hue":351,"ranges":[{"part":"snout","low":300},{"part":"wings","low":160}],"answer":[[660,714,767,821],[],[673,728,782,836],[321,429,537,645,753,861,969,1077,1239,1347,1455,1563,1671,1779,1887,1995],[375,483,591,699,807,915,1023,1131,1239,1347,1455,1563,1671,1779,1887,1995],[2049,2049,2049,2049,2049,2049,2049,2049,2049,2049,2049,2049,2049,2049,2049,2049]]}
{"born":{"sizes":[110,100,90,90,100,90,110,90,110]},"seed":551672,"hue":15,"ranges":[{"part":"horns","low":260},{"part":"wings","low":190}],"answer":[[390,444,498,501],[673,728,782,836],[],[158,266,374,536,644,752,914,1022,1130,1238,1400,1508,1616,1778,1886,1994],[266,374,482,590,698,860,968,1076,1184,1292,1400,1562,1670,1778,1886,1994],[2048,2048,2048,2048,2048,2048,2048,2048,2048,2048,2048,2048,2048,2048,2048,2048]]}
{"born":{"sizes":[90,120,130,100,120,90,110,120,90]},"seed":59929,"hue":267,"ranges":[{"part":"horns","low":290},{"part":"snout","low":230},{"part":"wings","low":80}],"answer":[[340,394,447,502],[661,715,768,823],[],[157,265,373,535,643,751,913,1021,1129,1237,1399,1507,1615,1777,1885,1993],[211,319,427,535,697,805,913,1021,1183,1291,1399,1507,1669,1777,1885,1993],[157,157,157,157,157,211,211,211,211,211,211,2047,2047,2047,2047,2047]]}
{"born":{"sizes":[110,130,90,130,90,130,120,120,90]},"seed":118305,"hue":288,"ranges":[{"part":"ears","low":150},{"part":"snout","low":250},{"part":"tail","low":80}],"answer":[[713,767,768,822],[],[398,454,507,562,211,373,535,697,859,1021,1183,1345,1507,1669,1831,1993],[265,373,481,589,697,859,967,1075,1183,1291,1399,1561,1669,1777,1885,1993],[265,265,265,265,265,1993,1993,1993,1993,1993,1993,2047,2047,2047,2047,2047]]}
{"born":{"sizes":[110,90,100,100,130,120,90,120,120]},"seed":233223,"hue":267,"ranges":[{"part":"horns","low":70},{"part":"head","low":240},{"part":"wings","low":190}],"answer":[[556,661,718,775],[674,780,835,890],[267,375,483,591,699,861,969,1077,1185,1293,1401,1563,1671,1779,1887,1995],[375,483,591,699,807,915,1023,1131,1239,1347,1455,1563,1671,1779,1887,1995],[2049,2049,2049,2049,2049,2049,2049,2049,2049,2049,2049,2049,2049,2049,2049,2049]]}
{"born":{"sizes":[130,120,100,100,130,90,120,130,120]},"seed":847844,"hue":275,"ranges":[{"part":"snout","low":150},{"part":"neck","low":300},{"part":"belly","low":110}],"answer":[[880,883,935,989],[],[497,550,605,659,266,428,590,752,914,1076,1184,1346,1508,1670,1832,1994],[320,428,536,644,752,860,968,1076,1238,1346,1454,1562,1670,1778,1886,1994],[320,320,320,320,320,1994,1994,1994,1994,1994,1994,2048,2048,2048,2048,2048]]}
{"born":{"sizes":[120,110,100,90,110,100,130,130,110]},"seed":343650,"hue":289,"ranges":[{"part":"wings","low":290},{"part":"belly","low":210},{"part":"tail","low":100}],"answer":[[673,728,782,836],[],[893,989,1001,1051,1101,1152,1163,1213,1265,1319],[213,321,429,537,699,807,915,1023,1185,1293,1401,1509,1671,1779,1887,1995],[267,375,483,591,699,861,969,1077,1185,1293,1401,1563,1671,1779,1887,1995],[267,267,267,267,267,1995,1995,1995,1995,1995,1995,2049,2049,2049,2049,2049]]}
{"born":{"sizes":[130,130,120,90,100,110,90,100,100]},"seed":795699,"hue":12,"ranges":[{"part":"horns","low":110},{"part":"snout","low":200},{"part":"belly","low":220}],"answer":[[942,994,1045,1055,1106,1155,1165,1215,1267,1320],[711,714,767,821],[212,320,428,536,698,806,914,1022,1184,1292,1400,1508,1670,1778,1886,1994],[320,428,536,644,752,860,968,1076,1238,1346,1454,1562,1670,1778,1886,1994],[2048,2048,2048,2048,2048,2048,2048,2048,2048,2048,2048,2048,2048,2048,2048,2048]]}
{"born":{"sizes":[120,120,130,130,120,130,130,130,110]},"seed":213077,"hue":45,"ranges":[{"part":"ears","low":170},{"part":"head","low":120},{"part":"legs","low":320}],"answer":[[1314,1367,1381,1421,1437,1476,1528,1582],[],[],[345,399,451,455,507,561,212,428,644,806,1022,1184,1400,1616,1778,1994],[266,374,482,590,698,860,968,1076,1184,1292,1400,1562,1670,1778,1886,1994],[266,266,266,266,320,320,320,320,1994,1994,1994,1994,2048,2048,2048,2048]]}
{"born":{"sizes":[90,130,90,100,130,120,130,110,100]},"seed":145014,"hue":9,"ranges":[{"part":"snout","low":70},{"part":"wings","low":160},{"part":"tail","low":270}],"answer":[[954,1058,1062,1166],[],[674,730,834,891,159,321,483,645,807,969,1185,1347,1509,1671,1833,1995],[213,321,429,537,699,807,915,1023,1185,1293,1401,1509,1671,1779,1887,1995],[213,213,213,213,213,1995,1995,1995,1995,1995,1995,2049,2049,2049,2049,2049]]}
{"born":{"sizes":[90,100,120,90,90,100,100,120,130]},"seed":951637,"hue":1,"ranges":[{"part":"ears","low":270},{"part":"snout","low":110},{"part":"belly","low":170}],"answer":[[395,448,452,507],[],[835,890,943,994,1045,1057,1107,1157,1210,1265],[214,322,430,538,700,808,916,1024,1186,1294,1402,1510,1672,1780,1888,1996],[268,376,484,592,700,862,970,1078,1186,1294,1402,1564,1672,1780,1888,1996],[214,214,214,214,214,268,268,268,268,268,268,2050,2050,2050,2050,2050]]}
{"born":{"sizes":[100,90,110,100,90,130,110,110,120]},"seed":914770,"hue":311,"ranges":[{"part":"horns","low":220},{"part":"legs","low":190},{"part":"tail","low":110}],"answer":[[390,393,445,499],[1272,1313,1327,1366,1383,1421,1473,1528],[266,374,482,590,698,860,968,1076,1184,1292,1400,1562,1670,1778,1886,1994],[320,428,536,644,752,860,968,1076,1238,1346,1454,1562,1670,1778,1886,1994],[2048,2048,2048,2048,2048,2048,2048,2048,2048,2048,2048,2048,2048,2048,2048,2048]]}
{"born":{"sizes":[90,130,90,100,130,100,120,100,90]},"seed":959800,"hue":42,"ranges":[{"part":"snout","low":230},{"part":"head","low":190},{"part":"neck","low":160}],"answer":[[713,767,821,823],[608,663,719,825],[],[882,884,936,989,268,430,592,754,916,1078,1186,1348,1510,1672,1834,1996],[322,430,538,646,754,862,970,1078,1240,1348,1456,1564,1672,1780,1888,1996],[322,322,322,322,322,1996,1996,1996,1996,1996,1996,2050,2050,2050,2050,2050]]}
{"born":{"sizes":[100,100,110,120,110,130,110,130,100]},"seed":781610,"hue":29,"ranges":[{"part":"ears","low":150},{"part":"head","low":300},{"part":"tail","low":120}],"answer":[[555,613,717,775],[],[288,343,397,453],[900,1004,1058,1112,268,430,592,754,916,1078,1186,1348,1510,1672,1834,1996],[322,430,538,646,754,862,970,1078,1240,1348,1456,1564,1672,1780,1888,1996],[322,322,322,322,322,1996,1996,1996,1996,1996,1996,2050,2050,2050,2050,2050]]}
{"born":{"sizes":[110,120,90,110,90,90,120,130,90]},"seed":655521,"hue":351,"ranges":[{"part":"neck","low":270},{"part":"legs","low":160},{"part":"tail","low":150}],"answer":[[829,881,882,935],[],[951,1004,1058,1112],[1260,1316,1363,1380,1418,1437,1475,1544,268,484,754,970,1240,1456,1726,1942],[268,376,484,592,700,862,970,1078,1186,1294,1402,1564,1672,1780,1888,1996],[214,214,214,268,268,268,322,322,322,322,1996,1996,1996,2050,2050,2050]]}
{"born":{"sizes":[100,100,130,90,130,90,90,120,90]},"seed":759696,"hue":54,"ranges":[{"part":"horns","low":130},{"part":"wings","low":230},{"part":"legs","low":210}],"answer":[[675,781,785,839],[1261,1315,1328,1368,1383,1422,1473,1528],[],[391,394,446,500,159,321,483,645,807,969,1185,1347,1509,1671,1833,1995],[267,375,483,591,699,861,969,1077,1185,1293,1401,1563,1671,1779,1887,1995],[213,213,213,213,267,267,267,267,1995,1995,1995,1995,2049,2049,2049,2049]]}
{"born":{"sizes":[90,120,130,90,90,130,100,110,120]},"seed":760940,"hue":297,"ranges":[{"part":"neck","low":150},{"part":"belly","low":260},{"part":"tail","low":220}],"answer":[[889,943,994,1044,1055,1106,1156,1207,1218,1271],[899,955,1009,1113],[774,826,879,880],[],[214,322,430,538,700,808,916,1024,1186,1294,1402,1510,1672,1780,1888,1996],[268,376,484,592,700,862,970,1078,1186,1294,1402,1564,1672,1780,1888,1996],[268,268,268,268,268,268,268,268,2050,2050,2050,2050,2050,2050,2050,2050]]}
{"born":{"sizes":[100,110,100,90,90,110,130,90,100]},"seed":151188,"hue":3,"ranges":[{"part":"belly","low":210},{"part":"legs","low":230},{"part":"tail","low":120}],"answer":[[1311,1327,1366,1381,1418,1435,1475,1528],[836,892,944,993,1043,1054,1104,1153,1165,1214,1264,1319],[],[901,956,1010,1114,158,320,482,644,806,968,1184,1346,1508,1670,1832,1994],[266,374,482,590,698,860,968,1076,1184,1292,1400,1562,1670,1778,1886,1994],[212,212,212,212,212,266,266,266,266,266,266,2048,2048,2048,2048,2048]]}
{"born":{"sizes":[130,130,90,90,120,90,120,120,110]},"seed":332720,"hue":279,"ranges":[{"part":"neck","low":120},{"part":"wings","low":120},{"part":"tail","low":290}],"answer":[[952,1007,1061,1166],[],[],[728,782,835,891,266,428,590,752,914,1076,1184,1346,1508,1670,1832,1994],[880,882,934,936,320,482,644,752,914,1076,1238,1400,1562,1670,1832,1994],[320,320,374,374,428,1292,1292,1346,1346,1400,1400,1454,1994,1994,2048,2048]]}
{"born":{"sizes":[90,100,90,110,130,110,100,130,100]},"seed":738550,"hue":6,"ranges":[{"part":"ears","low":280},{"part":"head","low":130},{"part":"legs","low":220}],"answer":[[344,399,451,506],[],[1272,1315,1329,1379,1418,1436,1475,1529],[],[554,612,716,773,212,374,536,698,860,1022,1184,1346,1508,1670,1832,1994],[212,320,428,536,698,806,914,1022,1184,1292,1400,1508,1670,1778,1886,1994],[212,212,212,212,212,1994,1994,1994,1994,1994,1994,2048,2048,2048,2048,2048]]}
{"born":{"sizes":[100,110,100,130,110,120,100,110,130]},"seed":225866,"hue":47,"ranges":[{"part":"ears","low":140},{"part":"horns","low":270},{"part":"legs","low":210}],"answer":[[339,392,445,499],[1312,1327,1368,1382,1421,1437,1489,1543],[],[344,449,454,560],[157,265,373,535,643,751,913,1021,1129,1237,1399,1507,1615,1777,1885,1993],[211,319,427,535,697,805,913,1021,1183,1291,1399,1507,1669,1777,1885,1993],[2047,2047,2047,2047,2047,2047,2047,2047,2047,2047,2047,2047,2047,2047,2047,2047]]}
{"born":{"sizes":[100,130,100,110,110,110,130,120,130]},"seed":193062,"hue":340,"ranges":[{"part":"ears","low":120},{"part":"snout","low":280},{"part":"tail","low":190}],"answer":[[712,714,767,821],[],[951,1006,1061,1116],[397,452,505,560,265,427,589,751,913,1075,1183,1345,1507,1669,1831,1993],[265,373,481,589,697,859,967,1075,1183,1291,1399,1561,1669,1777,1885,1993],[265,265,265,265,265,1993,1993,1993,1993,1993,1993,2047,2047,2047,2047,2047]]}
{"born":{"sizes":[130,120,120,90,100,120,130,130,100]},"seed":885285,"hue":2,"ranges":[{"part":"snout","low":210},{"part":"head","low":250},{"part":"legs","low":200}],"answer":[[609,665,721,825],[713,767,820,822],[1313,1366,1384,1437,1490,1546],[],[211,319,427,535,697,805,913,1021,1183,1291,1399,1507,1669,1777,1885,1993],[319,427,535,643,751,859,967,1075,1237,1345,1453,1561,1669,1777,1885,1993],[265,265,265,265,265,265,265,265,2047,2047,2047,2047,2047,2047,2047,2047]]}
{"born":{"sizes":[120,100,100,90,90,90,110,120,120]},"seed":296899,"hue":353,"ranges":[{"part":"snout","low":170},{"part":"neck","low":220},{"part":"wings","low":130}],"answer":[[829,881,934,988],[604,657,659,712],[673,728,782,836],[158,266,374,536,644,752,914,1022,1130,1238,1400,1508,1616,1778,1886,1994],[266,374,482,590,698,860,968,1076,1184,1292,1400,1562,1670,1778,1886,1994],[2048,2048,2048,2048,2048,2048,2048,2048,2048,2048,2048,2048,2048,2048,2048,2048]]}
{"born":{"sizes":[90,90,120,120,100,110,130,100,110]},"seed":886492,"hue":317,"ranges":[{"part":"horns","low":170},{"part":"wings","low":250},{"part":"belly","low":180}],"answer":[[619,675,730,784],[339,391,445,447],[885,941,994,1045,1058,1109,1160,1211,1264,1319],[268,376,484,592,700,862,970,1078,1186,1294,1402,1564,1672,1780,1888,1996],[322,430,538,646,754,862,970,1078,1240,1348,1456,1564,1672,1780,1888,1996],[2050,2050,2050,2050,2050,2050,2050,2050,2050,2050,2050,2050,2050,2050,2050,2050]]}
{"born":{"sizes":[120,110,110,130,120,110,90,130,110]},"seed":197649,"hue":271,"ranges":[{"part":"snout","low":140},{"part":"belly","low":240},{"part":"legs","low":210}],"answer":[[943,996,1047,1056,1106,1156,1165,1215,1266,1320],[1328,1370,1418,1435,1474,1493,1545,1599],[],[659,712,766,768,213,375,537,699,861,1023,1185,1347,1509,1671,1833,1995],[267,375,483,591,699,861,969,1077,1185,1293,1401,1563,1671,1779,1887,1995],[267,267,267,267,267,1995,1995,1995,1995,1995,1995,2049,2049,2049,2049,2049]]}
{"born":{"sizes":[100,110,120,120,90,90,120,100,100]},"seed":363435,"hue":304,"ranges":[{"part":"horns","low":200},{"part":"snout","low":150},{"part":"legs","low":250}],"answer":[[1274,1327,1367,1382,1420,1437,1489,1529],[339,393,447,500],[],[660,765,767,821,211,373,535,697,859,1021,1183,1345,1507,1669,1831,1993],[265,373,481,589,697,859,967,1075,1183,1291,1399,1561,1669,1777,1885,1993],[1993,1993,1993,1993,1993,1993,1993,1993,2047,2047,2047,2047,2047,2047,2047,2047]]}
{"born":{"sizes":[120,130,110,90,100,110,120,120,130]},"seed":270015,"hue":268,"ranges":[{"part":"neck","low":180},{"part":"wings","low":160},{"part":"tail","low":270}],"answer":[[899,955,1008,1112],[880,882,934,988],[620,726,781,836],[268,376,484,592,700,862,970,1078,1186,1294,1402,1564,1672,1780,1888,1996],[376,484,592,700,808,916,1024,1132,1240,1348,1456,1564,1672,1780,1888,1996],[1996,1996,1996,1996,1996,1996,1996,1996,2050,2050,2050,2050,2050,2050,2050,2050]]}
{"born":{"sizes":[90,110,120,130,120,100,130,90,130]},"seed":852836,"hue":50,"ranges":[{"part":"ears","low":280},{"part":"snout","low":160},{"part":"legs","low":100}],"answer":[[397,451,505,560],[],[],[711,765,767,821,159,321,483,645,807,969,1185,1347,1509,1671,1833,1995],[1327,1368,1381,1420,1435,1474,1491,1544,321,537,753,1023,1239,1509,1725,1941],[213,321,429,537,807,861,1023,1185,1293,1401,1509,1563,1725,1833,1941,2049]]}
{"born":{"sizes":[90,90,90,120,100,90,100,120,90]},"seed":100594,"hue":1,"ranges":[{"part":"horns","low":270},{"part":"wings","low":160},{"part":"belly","low":140}],"answer":[[339,393,446,448],[],[673,727,781,836],[887,945,995,1045,1055,1104,1153,1164,1214,1266],[266,374,482,590,698,860,968,1076,1184,1292,1400,1562,1670,1778,1886,1994],[320,428,536,644,752,860,968,1076,1238,1346,1454,1562,1670,1778,1886,1994],[2048,2048,2048,2048,2048,2048,2048,2048,2048,2048,2048,2048,2048,2048,2048,2048]]}
{"born":{"sizes":[90,110,100,120,90,100,90,120,110]},"seed":276524,"hue":20,"ranges":[{"part":"ears","low":120},{"part":"snout","low":270},{"part":"legs","low":240}],"answer":[[660,713,768,821],[1259,1313,1326,1366,1383,1422,1473,1528],[],[],[396,451,504,560,266,428,590,752,914,1076,1184,1346,1508,1670,1832,1994],[320,428,536,644,752,860,968,1076,1238,1346,1454,1562,1670,1778,1886,1994],[320,320,320,320,320,1994,1994,1994,1994,1994,1994,2048,2048,2048,2048,2048]]}
{"born":{"sizes":[90,90,90,100,110,130,90,100,110]},"seed":838699,"hue":9,"ranges":[{"part":"ears","low":150},{"part":"head","low":270},{"part":"neck","low":140}],"answer":[[554,611,715,772],[],[287,291,345,399],[829,882,934,988,160,322,484,646,808,970,1186,1348,1510,1672,1834,1996],[214,322,430,538,700,808,916,1024,1186,1294,1402,1510,1672,1780,1888,1996],[2050,2050,2050,2050,2050,2050,2050,2050,2050,2050,2050,2050,2050,2050,2050,2050]]}
{"born":{"sizes":[140,90,130,130,110,100,140,140,210]},"seed":210940,"hue":309,"ranges":[{"part":"horns","low":80},{"part":"snout","low":220},{"part":"head","low":190},{"part":"neck","low":270}],"answer":[[883,934,936,989],[657,711,713,767],[449,553,610,717],[],[212,320,428,536,698,806,914,1022,1184,1292,1400,1508,1670,1778,1886,1994],[266,374,482,590,698,860,968,1076,1184,1292,1400,1562,1670,1778,1886,1994],[212,212,212,212,266,266,266,266,1994,1994,1994,1994,2048,2048,2048,2048]]}
{"born":{"sizes":[90,150,120,100,150,270,140,130,130]},"seed":186246,"hue":16,"ranges":[{"part":"horns","low":210},{"part":"wings","low":440},{"part":"belly","low":170},{"part":"tail","low":110}],"answer":[[407,515,572,673,729,785,839,893],[],[391,446,500,555],[944,1045,1055,1106,1157,1206,1217,1268,1319,1374,319,643,967,1291,1615,1939],[211,319,427,535,697,805,913,1021,1183,1291,1399,1507,1669,1777,1885,1993],[211,211,265,265,319,427,427,1129,1129,1507,1507,1723,1993,1993,2047,2047]]}
{"born":{"sizes":[120,110,100,90,270,90,150,110,120]},"seed":222937,"hue":304,"ranges":[{"part":"horns","low":150},{"part":"head","low":80},{"part":"wings","low":170},{"part":"belly","low":290}],"answer":[[1048,1101,1153,1163,1213,1264,1274,1325,1376,1429],[784,838,893,946],[339,392,445,447],[267,375,483,591,699,861,969,1077,1185,1293,1401,1563,1671,1779,1887,1995],[321,429,537,645,753,861,969,1077,1239,1347,1455,1563,1671,1779,1887,1995],[267,267,267,267,267,321,321,321,321,321,321,2049,2049,2049,2049,2049]]}
{"born":{"sizes":[110,130,120,260,140,140,100,110,90]},"seed":433811,"hue":297,"ranges":[{"part":"ears","low":170},{"part":"wings","low":130},{"part":"belly","low":130},{"part":"legs","low":300}],"answer":[[1370,1423,1437,1489,1531,1585],[],[],[400,455,507,563],[1052,1105,1157,1208,1218,1269,1321,1375,266,482,752,968,1238,1454,1724,1940],[266,374,482,590,698,860,968,1076,1184,1292,1400,1562,1670,1778,1886,1994],[266,266,266,266,320,320,320,320,1994,1994,1994,1994,2048,2048,2048,2048]]}
{"born":{"sizes":[100,90,120,100,140,90,100,90,280]},"seed":870222,"hue":24,"ranges":[{"part":"horns","low":210},{"part":"neck","low":160},{"part":"belly","low":90},{"part":"tail","low":460}],"answer":[[633,738,793,848,902,954,1007,1059,1112,1167],[338,392,444,497],[],[],[827,880,933,988,265,427,589,751,913,1075,1183,1345,1507,1669,1831,1993],[319,427,535,643,751,859,967,1075,1237,1345,1453,1561,1669,1777,1885,1993],[265,265,265,265,319,319,319,319,1993,1993,1993,1993,2047,2047,2047,2047]]}
{"born":{"sizes":[100,100,90,150,140,150,130,100,250]},"seed":205048,"hue":355,"ranges":[{"part":"ears","low":280},{"part":"horns","low":150},{"part":"head","low":130},{"part":"tail","low":320}],"answer":[[343,397,450,505],[],[740,849,953,1010,1065,1168],[337,390,443,446],[214,322,430,538,700,808,916,1024,1186,1294,1402,1510,1672,1780,1888,1996],[268,376,484,592,700,862,970,1078,1186,1294,1402,1564,1672,1780,1888,1996],[268,268,268,268,268,1996,1996,1996,1996,1996,1996,2050,2050,2050,2050,2050]]}
{"born":{"sizes":[140,150,140,120,90,130,120,260,120]},"seed":684730,"hue":293,"ranges":[{"part":"horns","low":320},{"part":"wings","low":120},{"part":"legs","low":290},{"part":"tail","low":240}],"answer":[[341,395,449,503],[896,949,953,1058],[],[],[1218,1263,1310,1328,1367,1415,1439,1490,1528,1601,321,645,969,1293,1617,1941],[213,321,429,537,699,807,915,1023,1185,1293,1401,1509,1671,1779,1887,1995],[213,213,267,267,267,321,321,429,429,1131,1131,1995,1995,1995,2049,2049]]}
{"born":{"sizes":[150,120,140,140,100,90,90,150,200]},"seed":621086,"hue":48,"ranges":[{"part":"snout","low":280},{"part":"head","low":120},{"part":"neck","low":180},{"part":"wings","low":140}],"answer":[[767,820,874,876],[884,938,939,990],[781,835,888,892],[214,322,430,538,700,808,916,1024,1186,1294,1402,1510,1672,1780,1888,1996],[268,376,484,592,700,862,970,1078,1186,1294,1402,1564,1672,1780,1888,1996],[1996,1996,1996,1996,1996,1996,1996,1996,2050,2050,2050,2050,2050,2050,2050,2050]]}
{"born":{"sizes":[130,100,120,150,140,120,120,130,260]},"seed":658977,"hue":308,"ranges":[{"part":"horns","low":170},{"part":"head","low":310},{"part":"belly","low":110},{"part":"tail","low":350}],"answer":[[556,610,662,714,719,771,824,879],[792,898,955,1057,1113,1170],[338,391,393,445],[],[214,322,430,538,700,808,916,1024,1186,1294,1402,1510,1672,1780,1888,1996],[268,376,484,592,700,862,970,1078,1186,1294,1402,1564,1672,1780,1888,1996],[268,268,268,268,268,1996,1996,1996,1996,1996,1996,2050,2050,2050,2050,2050]]}
{"born":{"sizes":[100,110,230,140,140,130,90,150,130]},"seed":882859,"hue":278,"ranges":[{"part":"ears","low":100},{"part":"horns","low":140},{"part":"head","low":230},{"part":"neck","low":330}],"answer":[[882,885,937,991],[],[341,395,447,499,505,557,609,664],[],[267,375,483,591,699,861,969,1077,1185,1293,1401,1563,1671,1779,1887,1995],[321,429,537,645,753,861,969,1077,1239,1347,1455,1563,1671,1779,1887,1995],[2049,2049,2049,2049,2049,2049,2049,2049,2049,2049,2049,2049,2049,2049,2049,2049]]}
{"born":{"sizes":[150,90,230,110,130,90,130,150,120]},"seed":473330,"hue":282,"ranges":[{"part":"ears","low":130},{"part":"snout","low":290},{"part":"neck","low":160},{"part":"wings","low":280}],"answer":[[730,836,840,893],[],[],[767,821,875,928],[885,937,939,992,157,319,481,643,805,967,1183,1345,1507,1669,1831,1993],[211,319,427,535,697,805,913,1021,1183,1291,1399,1507,1669,1777,1885,1993],[211,211,211,211,211,1993,1993,1993,1993,1993,1993,2047,2047,2047,2047,2047]]}
{"born":{"sizes":[120,120,90,120,150,110,100,140,200]},"seed":950523,"hue":12,"ranges":[{"part":"snout","low":120},{"part":"neck","low":240},{"part":"belly","low":290},{"part":"tail","low":190}],"answer":[[943,997,1049,1099,1108,1157,1207,1217,1267,1320],[],[824,827,879,933],[],[495,549,603,658,265,427,589,751,913,1075,1183,1345,1507,1669,1831,1993],[319,427,535,643,751,859,967,1075,1237,1345,1453,1561,1669,1777,1885,1993],[265,265,265,265,319,319,319,319,1993,1993,1993,1993,2047,2047,2047,2047]]}
{"born":{"sizes":[90,120,100,140,100,90,130,250,100]},"seed":193750,"hue":357,"ranges":[{"part":"snout","low":220},{"part":"belly","low":110},{"part":"legs","low":420},{"part":"tail","low":130}],"answer":[[1207,1260,1276,1328,1366,1415,1437,1474,1527,1600],[660,714,715,769],[],[],[897,950,1004,1058,160,322,484,646,808,970,1186,1348,1510,1672,1834,1996],[214,322,430,538,700,808,916,1024,1186,1294,1402,1510,1672,1780,1888,1996],[214,214,214,214,214,1996,1996,1996,1996,1996,1996,2050,2050,2050,2050,2050]]}
{"born":{"sizes":[90,90,90,100,100,150,120,100,210]},"seed":986229,"hue":348,"ranges":[{"part":"ears","low":140},{"part":"neck","low":90},{"part":"legs","low":180},{"part":"tail","low":340}],"answer":[[738,796,899,954,1009,1112],[1271,1313,1327,1366,1382,1420,1471,1526],[342,397,449,504],[213,321,429,537,699,807,915,1023,1185,1293,1401,1509,1671,1779,1887,1995],[321,429,537,645,753,861,969,1077,1239,1347,1455,1563,1671,1779,1887,1995],[267,267,267,267,267,1995,1995,1995,1995,1995,1995,2049,2049,2049,2049,2049]]}
{"born":{"sizes":[110,110,150,90,130,100,90,200,140]},"seed":566801,"hue":19,"ranges":[{"part":"ears","low":290},{"part":"horns","low":170},{"part":"neck","low":110},{"part":"legs","low":230}],"answer":[[345,401,454,560],[],[341,394,447,501],[1207,1262,1276,1325,1364,1382,1419,1441,1492,1582,320,644,968,1292,1616,1940],[212,320,428,536,698,806,914,1022,1184,1292,1400,1508,1670,1778,1886,1994],[212,212,266,266,320,320,428,428,1130,1130,1724,1724,1994,1994,2048,2048]]}
{"born":{"sizes":[120,130,110,150,110,260,150,100,140]},"seed":419769,"hue":332,"ranges":[{"part":"horns","low":320},{"part":"wings","low":270},{"part":"belly","low":130},{"part":"legs","low":140}],"answer":[[390,445,501,554],[],[],[1381,1423,1438,1488,1529,1583,265,481,643,859,1021,1237,1399,1615,1777,1993],[407,516,619,675,730,785,839,893,373,589,805,1021,1291,1507,1723,1939],[319,427,535,643,751,859,1021,1129,1237,1345,1453,1561,1723,1831,1939,2047]]}
{"born":{"sizes":[100,150,140,130,90,130,120,110,210]},"seed":593350,"hue":42,"ranges":[{"part":"horns","low":140},{"part":"snout","low":320},{"part":"belly","low":160},{"part":"legs","low":190}],"answer":[[766,820,822,875],[],[1327,1378,1420,1437,1490,1581],[942,996,1048,1099,1110,1160,1210,1262,1314,1371],[267,375,483,591,699,861,969,1077,1185,1293,1401,1563,1671,1779,1887,1995],[321,429,537,645,753,861,969,1077,1239,1347,1455,1563,1671,1779,1887,1995],[2049,2049,2049,2049,2049,2049,2049,2049,2049,2049,2049,2049,2049,2049,2049,2049]]}
{"born":{"sizes":[250,140,100,130,140,100,150,90,110]},"seed":432958,"hue":279,"ranges":[{"part":"ears","low":310},{"part":"snout","low":190},{"part":"head","low":290},{"part":"neck","low":120}],"answer":[[772,828,883,987],[876,930,931,985],[345,402,456,508,559,612,621,724],[],[267,375,483,591,699,861,969,1077,1185,1293,1401,1563,1671,1779,1887,1995],[375,483,591,699,807,915,1023,1131,1239,1347,1455,1563,1671,1779,1887,1995],[2049,2049,2049,2049,2049,2049,2049,2049,2049,2049,2049,2049,2049,2049,2049,2049]]}
{"born":{"sizes":[280,150,90,130,130,90,120,110,140]},"seed":882852,"hue":356,"ranges":[{"part":"head","low":190},{"part":"neck","low":300},{"part":"wings","low":80},{"part":"tail","low":160}],"answer":[[1046,1099,1101,1153],[],[662,718,774,878],[1114,1169,1223,1327,319,481,643,751,913,1075,1237,1399,1561,1669,1831,1993],[319,427,535,643,751,859,967,1075,1237,1345,1453,1561,1669,1777,1885,1993],[319,319,319,319,319,1993,1993,1993,1993,1993,1993,2047,2047,2047,2047,2047]]}
{"born":{"sizes":[120,130,90,100,100,240,140,140,140]},"seed":892341,"hue":13,"ranges":[{"part":"snout","low":120},{"part":"head","low":220},{"part":"wings","low":410},{"part":"belly","low":120}],"answer":[[405,512,567,623,677,732,787,840],[661,717,772,828],[],[],[712,766,820,821,157,319,481,643,805,967,1183,1345,1507,1669,1831,1993],[211,319,427,535,697,805,913,1021,1183,1291,1399,1507,1669,1777,1885,1993],[211,211,211,211,211,1993,1993,1993,1993,1993,1993,2047,2047,2047,2047,2047]]}
{"born":{"sizes":[150,120,140,280,120,130,150,90,140]},"seed":579877,"hue":25,"ranges":[{"part":"snout","low":210},{"part":"belly","low":310},{"part":"legs","low":130},{"part":"tail","low":250}],"answer":[[1000,1056,1109,1160,1212,1263,1275,1325,1378,1432],[1062,1117,1171,1226],[767,820,873,875],[],[1491,1532,1547,1585,1602,1692],[211,319,427,535,697,805,913,1021,1183,1291,1399,1507,1669,1777,1885,1993],[265,373,481,589,697,859,967,1075,1183,1291,1399,1561,1669,1777,1885,1993],[211,211,211,211,265,265,265,265,1993,1993,1993,1993,2047,2047,2047,2047]]}
{"born":{"sizes":[140,240,110,110,120,130,90,140,120]},"seed":693502,"hue":359,"ranges":[{"part":"neck","low":240},{"part":"wings","low":140},{"part":"belly","low":120},{"part":"legs","low":320}],"answer":[[1369,1423,1437,1488,1531,1598],[992,1044,1046,1099],[],[],[1053,1107,1159,1211,1262,1270,1322,1375],[782,838,892,946,211,373,535,697,859,1021,1183,1345,1507,1669,1831,1993],[211,319,427,535,697,805,913,1021,1183,1291,1399,1507,1669,1777,1885,1993],[211,211,211,211,211,1993,1993,1993,1993,1993,1993,2047,2047,2047,2047,2047]]}
{"born":{"sizes":[110,100,90,130,130,140,150,100,240]},"seed":63337,"hue":25,"ranges":[{"part":"snout","low":130},{"part":"neck","low":150},{"part":"wings","low":270},{"part":"tail","low":420}],"answer":[[740,846,901,955,1007,1059,1113,1168],[620,725,781,837],[],[],[658,712,766,821],[828,880,882,935,268,430,592,754,916,1078,1186,1348,1510,1672,1834,1996],[322,430,538,646,754,862,970,1078,1240,1348,1456,1564,1672,1780,1888,1996],[322,322,322,322,322,1996,1996,1996,1996,1996,1996,2050,2050,2050,2050,2050]]}
{"born":{"sizes":[90,140,100,130,220,110,100,120,120]},"seed":234420,"hue":299,"ranges":[{"part":"ears","low":260},{"part":"horns","low":160},{"part":"neck","low":340},{"part":"legs","low":130}],"answer":[[398,453,506,561],[883,938,992,1047],[],[],[228,283,337,392,159,321,483,645,807,969,1185,1347,1509,1671,1833,1995],[1382,1433,1475,1490,1532,1585,213,429,645,807,1023,1185,1401,1617,1779,1995],[159,267,375,429,591,645,807,969,1023,1185,1401,1509,1617,1779,1941,2049]]}
{"born":{"sizes":[120,150,140,240,130,150,150,90,120]},"seed":97227,"hue":15,"ranges":[{"part":"horns","low":330},{"part":"head","low":250},{"part":"legs","low":110},{"part":"tail","low":230}],"answer":[[391,445,501,554],[],[1062,1116,1170,1225],[],[],[1423,1476,1489,1530,1545,1598,157,373,589,751,967,1183,1399,1561,1777,1993],[613,717,772,826,881,937,211,427,643,805,1021,1183,1399,1615,1777,1993],[157,265,373,481,589,751,913,1021,1183,1291,1399,1507,1615,1777,1939,2047]]}
{"born":{"sizes":[120,120,140,150,140,200,90,150,120]},"seed":246818,"hue":313,"ranges":[{"part":"snout","low":310},{"part":"wings","low":240},{"part":"legs","low":220},{"part":"tail","low":230}],"answer":[[713,766,768,822],[954,1009,1112,1166],[1316,1369,1385,1438,1491,1582],[],[568,625,729,784,839,894],[214,322,430,538,700,808,916,1024,1186,1294,1402,1510,1672,1780,1888,1996],[268,376,484,592,700,862,970,1078,1186,1294,1402,1564,1672,1780,1888,1996],[1996,1996,1996,1996,1996,1996,1996,1996,2050,2050,2050,2050,2050,2050,2050,2050]]}
{"born":{"sizes":[120,150,100,230,140,130,140,150,90]},"seed":283437,"hue":334,"ranges":[{"part":"snout","low":120},{"part":"head","low":410},{"part":"neck","low":240},{"part":"wings","low":170}],"answer":[[609,665,721,775,830,933],[],[939,992,1045,1099],[],[730,836,891,946],[657,657,712,712,214,376,538,700,862,1024,1186,1348,1510,1672,1834,1996],[214,322,430,538,700,808,916,1024,1186,1294,1402,1510,1672,1780,1888,1996],[214,214,214,214,214,1996,1996,1996,1996,1996,1996,2050,2050,2050,2050,2050]]}
{"born":{"sizes":[120,140,150,150,130,140,260,130,130]},"seed":297757,"hue":12,"ranges":[{"part":"horns","low":220},{"part":"neck","low":320},{"part":"belly","low":310},{"part":"tail","low":140}],"answer":[[881,883,884,936],[],[176,282,284,337],[891,947,999,1049,1098,1109,1157,1168,1216,1263,1275,1325,1375,1429],[],[957,1061,1115,1170,213,375,537,699,861,1023,1185,1347,1509,1671,1833,1995],[267,375,483,591,699,861,969,1077,1185,1293,1401,1563,1671,1779,1887,1995],[267,267,267,267,267,1995,1995,1995,1995,1995,1995,2049,2049,2049,2049,2049]]}
{"born":{"sizes":[120,130,150,140,150,100,280,120,140]},"seed":152740,"hue":355,"ranges":[{"part":"head","low":200},{"part":"neck","low":190},{"part":"wings","low":240},{"part":"tail","low":230}],"answer":[[675,729,784,838],[957,1061,1116,1170],[557,661,718,775],[829,882,935,989],[157,265,373,535,643,751,913,1021,1129,1237,1399,1507,1615,1777,1885,1993],[265,373,481,589,697,859,967,1075,1183,1291,1399,1561,1669,1777,1885,1993],[2047,2047,2047,2047,2047,2047,2047,2047,2047,2047,2047,2047,2047,2047,2047,2047]]}
{"born":{"sizes":[200,100,150,90,140,100,90,140,90]},"seed":692602,"hue":280,"ranges":[{"part":"ears","low":250},{"part":"horns","low":140},{"part":"neck","low":250},{"part":"belly","low":270}],"answer":[[1051,1104,1155,1164,1216,1267,1319,1375],[936,938,991,1044],[],[236,292,344,396,403,455,507,562],[340,393,446,448],[158,266,374,536,644,752,914,1022,1130,1238,1400,1508,1616,1778,1886,1994],[212,320,428,536,698,806,914,1022,1184,1292,1400,1508,1670,1778,1886,1994],[158,158,158,158,158,212,212,212,212,212,212,2048,2048,2048,2048,2048]]}
{"born":{"sizes":[140,90,200,140,110,90,130,130,110]},"seed":516931,"hue":305,"ranges":[{"part":"ears","low":230},{"part":"horns","low":160},{"part":"snout","low":240},{"part":"legs","low":290}],"answer":[[1328,1371,1385,1425,1473,1490,1530,1584],[399,454,509,616],[447,501,503,556],[768,822,875,928],[],[268,376,484,592,700,862,970,1078,1186,1294,1402,1564,1672,1780,1888,1996],[376,484,592,700,808,916,1024,1132,1240,1348,1456,1564,1672,1780,1888,1996],[322,322,322,322,322,1996,1996,1996,1996,1996,1996,2050,2050,2050,2050,2050]]}
{"born":{"sizes":[130,100,100,210,90,120,90,120,130]},"seed":69616,"hue":268,"ranges":[{"part":"horns","low":210},{"part":"head","low":230},{"part":"legs","low":130},{"part":"tail","low":310}],"answer":[[953,1008,1061,1166],[394,446,500,502],[],[],[609,666,720,775,830,932,213,429,645,807,1023,1185,1401,1617,1779,1995],[1315,1369,1418,1436,1490,1545,267,483,645,861,1023,1239,1401,1617,1779,1995],[213,321,375,483,645,807,1023,1185,1347,1401,1509,1563,1725,1833,1941,2049]]}
{"born":{"sizes":[90,90,120,100,110,140,110,120,220]},"seed":925994,"hue":354,"ranges":[{"part":"ears","low":240},{"part":"horns","low":130},{"part":"legs","low":200},{"part":"tail","low":270}],"answer":[[394,398,451,506],[1258,1311,1324,1363,1381,1419,1438,1526],[686,790,845,899,951,1004,1058,1113],[338,391,444,446],[212,320,428,536,698,806,914,1022,1184,1292,1400,1508,1670,1778,1886,1994],[266,374,482,590,698,860,968,1076,1184,1292,1400,1562,1670,1778,1886,1994],[1994,1994,1994,1994,1994,1994,1994,1994,2048,2048,2048,2048,2048,2048,2048,2048]]}
{"born":{"sizes":[90,150,130,100,240,90,150,90,100]},"seed":350056,"hue":333,"ranges":[{"part":"ears","low":150},{"part":"horns","low":340},{"part":"belly","low":240},{"part":"legs","low":110}],"answer":[[391,445,500,554],[],[1053,1107,1158,1209,1220,1270,1320,1372,1425,1482],[450,453,507,561],[],[1477,1528,1543,1547,1598,1639,159,375,591,753,969,1185,1401,1563,1779,1995],[213,321,429,537,699,807,915,1023,1185,1293,1401,1509,1671,1779,1887,1995],[159,159,159,213,213,213,267,267,267,267,1995,1995,1995,2049,2049,2049]]}
{"born":{"sizes":[150,100,140,230,120,140,140,130,90]},"seed":45186,"hue":334,"ranges":[{"part":"snout","low":320},{"part":"head","low":260},{"part":"wings","low":190},{"part":"legs","low":240}],"answer":[[769,822,875,877],[1370,1423,1436,1476,1491,1530,1547,1600],[],[730,836,891,946],[560,664,720,775,831,934],[103,211,319,481,589,751,859,967,1129,1237,1345,1507,1615,1777,1885,1993],[211,319,427,535,697,805,913,1021,1183,1291,1399,1507,1669,1777,1885,1993],[2047,2047,2047,2047,2047,2047,2047,2047,2047,2047,2047,2047,2047,2047,2047,2047]]}
{"born":{"sizes":[140,130,130,150,280,150,100,150,120]},"seed":581274,"hue":36,"ranges":[{"part":"ears","low":140},{"part":"snout","low":160},{"part":"head","low":330},{"part":"neck","low":400}],"answer":[[559,664,720,776],[936,991,1046,1100],[],[],[550,604,605,659,158,320,482,644,806,968,1184,1346,1508,1670,1832,1994],[182,235,290,345,266,428,590,752,914,1076,1184,1346,1508,1670,1832,1994],[212,212,266,266,266,320,320,374,374,1022,1022,1994,1994,1994,2048,2048]]}
{"born":{"sizes":[120,100,130,280,120,100,90,130,120]},"seed":298942,"hue":306,"ranges":[{"part":"horns","low":190},{"part":"snout","low":190},{"part":"neck","low":260},{"part":"belly","low":120}],"answer":[[940,991,993,1046],[283,285,339,392],[657,711,713,767],[1000,1056,1110,1163,1214,1265,1317,1326],[212,320,428,536,698,806,914,1022,1184,1292,1400,1508,1670,1778,1886,1994],[266,374,482,590,698,860,968,1076,1184,1292,1400,1562,1670,1778,1886,1994],[1994,1994,1994,1994,1994,1994,1994,1994,2048,2048,2048,2048,2048,2048,2048,2048]]}
{"born":{"sizes":[120,110,110,140,150,200,100,140,90]},"seed":638931,"hue":31,"ranges":[{"part":"head","low":160},{"part":"wings","low":370},{"part":"belly","low":220},{"part":"tail","low":140}],"answer":[[568,674,730,785,840,895],[992,1047,1099,1110,1161,1213,1266,1320],[],[1007,1060,1063,1168],[],[502,556,608,661,666,718,770,825,266,482,752,968,1238,1454,1724,1940],[266,374,482,590,698,860,968,1076,1184,1292,1400,1562,1670,1778,1886,1994],[266,266,266,266,320,320,320,320,1994,1994,1994,1994,2048,2048,2048,2048]]}
{"born":{"sizes":[90,120,120,120,150,120,120,250,140]},"seed":815139,"hue":16,"ranges":[{"part":"horns","low":140},{"part":"wings","low":160},{"part":"belly","low":280},{"part":"legs","low":350}],"answer":[[889,941,992,1000,1050,1100,1109,1159,1210,1265],[1260,1314,1364,1382,1419,1439,1475,1524,1581,1655],[],[567,622,677,730],[285,339,393,445,211,373,535,697,859,1021,1183,1345,1507,1669,1831,1993],[265,373,481,589,697,859,967,1075,1183,1291,1399,1561,1669,1777,1885,1993],[2047,2047,2047,2047,2047,2047,2047,2047,2047,2047,2047,2047,2047,2047,2047,2047]]}
{"born":{"sizes":[120,200,140,140,110,120,140,120,130]},"seed":184670,"hue":355,"ranges":[{"part":"ears","low":160},{"part":"snout","low":230},{"part":"neck","low":170},{"part":"legs","low":300}],"answer":[[1381,1424,1437,1476,1491,1529,1546,1637],[],[822,875,929,931],[990,991,1044,1098],[452,509,562,669],[268,376,484,592,700,862,970,1078,1186,1294,1402,1564,1672,1780,1888,1996],[322,430,538,646,754,862,970,1078,1240,1348,1456,1564,1672,1780,1888,1996],[2050,2050,2050,2050,2050,2050,2050,2050,2050,2050,2050,2050,2050,2050,2050,2050]]}
{"born":{"sizes":[120,150,110,120,150,150,100,100,230]},"seed":906522,"hue":268,"ranges":[{"part":"snout","low":140},{"part":"head","low":140},{"part":"neck","low":250},{"part":"tail","low":420}],"answer":[[846,952,1008,1063,1118,1220],[],[883,936,990,1043],[],[657,711,765,767],[498,555,660,719,157,319,481,643,805,967,1183,1345,1507,1669,1831,1993],[265,373,481,589,697,859,967,1075,1183,1291,1399,1561,1669,1777,1885,1993],[211,211,211,211,265,265,265,265,1993,1993,1993,1993,2047,2047,2047,2047]]}
{"born":{"sizes":[100,110,90,140,280,100,120,120,150]},"seed":766861,"hue":331,"ranges":[{"part":"ears","low":290},{"part":"head","low":230},{"part":"wings","low":140},{"part":"belly","low":180}],"answer":[[344,399,452,507],[],[553,610,666,770],[1052,1105,1156,1165,1215,1265,1316,1325,1376,1429],[838,892,946,1000],[212,320,428,536,698,806,914,1022,1184,1292,1400,1508,1670,1778,1886,1994],[266,374,482,590,698,860,968,1076,1184,1292,1400,1562,1670,1778,1886,1994],[1994,1994,1994,1994,1994,1994,1994,1994,2048,2048,2048,2048,2048,2048,2048,2048]]}
{"born":{"sizes":[150,90,220,130,140,100,120,100,120]},"seed":545803,"hue":39,"ranges":[{"part":"ears","low":170},{"part":"horns","low":280},{"part":"snout","low":280},{"part":"legs","low":130}],"answer":[[449,502,555,557],[],[769,823,875,928],[1383,1425,1439,1489,1531,1584],[399,455,511,616,159,321,483,645,807,969,1185,1347,1509,1671,1833,1995],[213,321,429,537,699,807,915,1023,1185,1293,1401,1509,1671,1779,1887,1995],[213,213,213,213,213,1995,1995,1995,1995,1995,1995,2049,2049,2049,2049,2049]]}
{"born":{"sizes":[130,140,120,110,90,100,150,90,220]},"seed":282479,"hue":267,"ranges":[{"part":"snout","low":300},{"part":"head","low":160},{"part":"wings","low":210},{"part":"belly","low":180}],"answer":[[712,766,820,875],[672,727,781,835],[],[608,666,771,877],[891,947,998,1048,1097,1108,1157,1206,1218,1267,1318,1373],[212,320,428,536,698,806,914,1022,1184,1292,1400,1508,1670,1778,1886,1994],[266,374,482,590,698,860,968,1076,1184,1292,1400,1562,1670,1778,1886,1994],[2048,2048,2048,2048,2048,2048,2048,2048,2048,2048,2048,2048,2048,2048,2048,2048]]}
{"born":{"sizes":[110,100,140,100,120,110,280,130,100]},"seed":477015,"hue":281,"ranges":[{"part":"ears","low":190},{"part":"head","low":240},{"part":"neck","low":170},{"part":"tail","low":130}],"answer":[[555,611,667,770],[290,346,400,506],[827,828,880,881],[955,1009,1062,1116],[265,373,481,589,697,859,967,1075,1183,1291,1399,1561,1669,1777,1885,1993],[319,427,535,643,751,859,967,1075,1237,1345,1453,1561,1669,1777,1885,1993],[2047,2047,2047,2047,2047,2047,2047,2047,2047,2047,2047,2047,2047,2047,2047,2047]]}
{"born":{"sizes":[100,130,130,250,120,100,100,130,140]},"seed":706228,"hue":329,"ranges":[{"part":"ears","low":110},{"part":"horns","low":270},{"part":"neck","low":310},{"part":"tail","low":260}],"answer":[[990,992,1044,1099],[232,337,340,394],[1006,1061,1115,1169],[],[],[],[],[183,236,289,291,266,428,590,752,914,1076,1184,1346,1508,1670,1832,1994],[320,428,536,644,752,860,968,1076,1238,1346,1454,1562,1670,1778,1886,1994],[266,266,266,266,320,320,320,320,1994,1994,1994,1994,2048,2048,2048,2048]]}
{"born":{"sizes":[110,150,110,150,100,280,150,100,140]},"seed":827299,"hue":288,"ranges":[{"part":"ears","low":170},{"part":"head","low":200},{"part":"neck","low":200},{"part":"wings","low":470}],"answer":[[407,516,619,676,731,786,841,896],[],[938,990,991,1097],[450,503,558,614],[609,716,771,828],[],[158,266,374,536,644,752,914,1022,1130,1238,1400,1508,1616,1778,1886,1994],[212,320,428,536,698,806,914,1022,1184,1292,1400,1508,1670,1778,1886,1994],[2048,2048,2048,2048,2048,2048,2048,2048,2048,2048,2048,2048,2048,2048,2048,2048]]}
{"born":{"sizes":[120,140,130,120,120,260,110,90,100]},"seed":639675,"hue":4,"ranges":[{"part":"ears","low":170},{"part":"snout","low":190},{"part":"wings","low":360},{"part":"belly","low":300}],"answer":[[994,1046,1057,1108,1158,1208,1218,1269,1321,1374],[],[300,408,464,565,619,627,680,733,786,839],[711,765,767,821],[343,400,503,560],[],[158,266,374,536,644,752,914,1022,1130,1238,1400,1508,1616,1778,1886,1994],[212,320,428,536,698,806,914,1022,1184,1292,1400,1508,1670,1778,1886,1994],[2048,2048,2048,2048,2048,2048,2048,2048,2048,2048,2048,2048,2048,2048,2048,2048]]}
{"born":{"sizes":[100,110,120,130,140,140,110,100,220]},"seed":37274,"hue":344,"ranges":[{"part":"horns","low":200},{"part":"snout","low":160},{"part":"belly","low":240},{"part":"legs","low":290}],"answer":[[1326,1368,1380,1420,1436,1475,1527,1544],[943,996,1048,1099,1109,1160,1210,1261,1316,1372],[335,389,392,446],[],[],[656,658,712,765],[266,374,482,590,698,860,968,1076,1184,1292,1400,1562,1670,1778,1886,1994],[320,428,536,644,752,860,968,1076,1238,1346,1454,1562,1670,1778,1886,1994],[2048,2048,2048,2048,2048,2048,2048,2048,2048,2048,2048,2048,2048,2048,2048,2048]]}
{"born":{"sizes":[90,110,110,150,100,140,110,280,100]},"seed":395942,"hue":330,"ranges":[{"part":"ears","low":120},{"part":"horns","low":220},{"part":"snout","low":260},{"part":"tail","low":290}],"answer":[[844,899,951,1005],[660,714,768,770],[340,393,395,449],[],[],[],[345,400,454,508],[159,267,375,537,645,753,915,1023,1131,1239,1401,1509,1617,1779,1887,1995],[213,321,429,537,699,807,915,1023,1185,1293,1401,1509,1671,1779,1887,1995],[2049,2049,2049,2049,2049,2049,2049,2049,2049,2049,2049,2049,2049,2049,2049,2049]]}
{"born":{"sizes":[100,100,120,130,110,100,90,260,110]},"seed":159824,"hue":32,"ranges":[{"part":"ears","low":280},{"part":"snout","low":170},{"part":"legs","low":370},{"part":"tail","low":150}],"answer":[[345,399,452,507],[],[1153,1215,1258,1275,1327,1364,1387,1438,1491,1580],[],[659,661,715,769],[844,897,950,1004],[158,266,374,536,644,752,914,1022,1130,1238,1400,1508,1616,1778,1886,1994],[212,320,428,536,698,806,914,1022,1184,1292,1400,1508,1670,1778,1886,1994],[158,158,158,158,158,212,212,212,212,212,212,2048,2048,2048,2048,2048]]}
{"born":{"sizes":[110,140,250,90,90,90,90,140,90]},"seed":760769,"hue":305,"ranges":[{"part":"ears","low":150},{"part":"horns","low":320},{"part":"wings","low":150},{"part":"belly","low":200}],"answer":[[393,448,502,557],[],[892,949,1002,1054,1107,1159,1212,1267],[],[623,678,731,784],[397,451,506,562],[159,267,375,537,645,753,915,1023,1131,1239,1401,1509,1617,1779,1887,1995],[213,321,429,537,699,807,915,1023,1185,1293,1401,1509,1671,1779,1887,1995],[2049,2049,2049,2049,2049,2049,2049,2049,2049,2049,2049,2049,2049,2049,2049,2049]]}
{"born":{"sizes":[110,150,90,150,130,260,120,110,100]},"seed":93211,"hue":328,"ranges":[{"part":"snout","low":270},{"part":"neck","low":250},{"part":"wings","low":310},{"part":"belly","low":210}],"answer":[[714,768,822,877],[936,938,990,1044],[998,1052,1104,1154,1163,1213,1262,1272,1322,1375],[],[407,515,572,674,729,785,839,893],[],[268,376,484,592,700,862,970,1078,1186,1294,1402,1564,1672,1780,1888,1996],[376,484,592,700,808,916,1024,1132,1240,1348,1456,1564,1672,1780,1888,1996],[2050,2050,2050,2050,2050,2050,2050,2050,2050,2050,2050,2050,2050,2050,2050,2050]]}
{"born":{"sizes":[110,110,90,140,140,120,240,90,90]},"seed":617524,"hue":321,"ranges":[{"part":"snout","low":230},{"part":"head","low":280},{"part":"neck","low":240},{"part":"legs","low":200}],"answer":[[503,607,661,714,768,824],[1420,1437,1477,1527,1545,1599],[829,881,883,935],[],[],[],[],[213,321,429,537,699,807,915,1023,1185,1293,1401,1509,1671,1779,1887,1995],[267,375,483,591,699,861,969,1077,1185,1293,1401,1563,1671,1779,1887,1995],[213,213,213,213,267,267,267,267,1995,1995,1995,1995,2049,2049,2049,2049]]}
{"born":{"sizes":[120,240,110,120,130,90,140,140,150]},"seed":655300,"hue":302,"ranges":[{"part":"neck","low":320},{"part":"wings","low":180},{"part":"legs","low":150},{"part":"tail","low":270}],"answer":[[991,993,1044,1098],[1060,1114,1168,1223],[837,892,944,999],[],[],[],[1382,1434,1477,1528,1546,1637,265,481,643,859,1021,1237,1399,1615,1777,1993],[319,427,535,643,751,859,967,1075,1237,1345,1453,1561,1669,1777,1885,1993],[265,265,265,265,319,319,319,319,373,373,373,373,2047,2047,2047,2047]]}
{"born":{"sizes":[120,120,140,140,280,140,90,90,100]},"seed":561514,"hue":285,"ranges":[{"part":"horns","low":180},{"part":"head","low":220},{"part":"wings","low":320},{"part":"legs","low":200}],"answer":[[840,945,1000,1054],[1426,1478,1489,1530,1543,1587],[556,614,718,776],[340,393,446,449],[],[],[211,319,427,535,697,805,913,1021,1183,1291,1399,1507,1669,1777,1885,1993],[265,373,481,589,697,859,967,1075,1183,1291,1399,1561,1669,1777,1885,1993],[211,211,211,211,265,265,265,265,1993,1993,1993,1993,2047,2047,2047,2047]]}
{"born":{"sizes":[90,140,150,150,110,210,90,140,150]},"seed":988494,"hue":337,"ranges":[{"part":"horns","low":180},{"part":"snout","low":210},{"part":"neck","low":260},{"part":"belly","low":270}],"answer":[[945,1001,1054,1107,1158,1210,1263,1319],[883,884,936,989],[],[],[549,602,655,658],[172,226,281,284],[],[213,321,429,537,699,807,915,1023,1185,1293,1401,1509,1671,1779,1887,1995],[267,375,483,591,699,861,969,1077,1185,1293,1401,1563,1671,1779,1887,1995],[267,267,267,267,267,1995,1995,1995,1995,1995,1995,2049,2049,2049,2049,2049]]}
{"born":{"sizes":[110,120,90,130,200,130,100,130,150]},"seed":110281,"hue":317,"ranges":[{"part":"ears","low":200},{"part":"snout","low":140},{"part":"belly","low":170},{"part":"legs","low":320}],"answer":[[1367,1380,1421,1435,1475,1491,1543,1584],[],[344,400,454,560],[999,1054,1107,1160,1211,1263,1317,1373],[659,713,714,768],[],[320,428,536,644,752,860,968,1076,1238,1346,1454,1562,1670,1778,1886,1994],[374,482,590,698,806,914,1022,1130,1238,1346,1454,1562,1670,1778,1886,1994],[2048,2048,2048,2048,2048,2048,2048,2048,2048,2048,2048,2048,2048,2048,2048,2048]]}
{"born":{"sizes":[110,120,110,140,140,260,100,90,140]},"seed":754376,"hue":5,"ranges":[{"part":"ears","low":230},{"part":"horns","low":180},{"part":"neck","low":150},{"part":"tail","low":320}],"answer":[[954,1059,1114,1170],[],[397,451,505,561],[],[390,445,447,501],[],[934,937,990,1044,157,319,481,643,805,967,1183,1345,1507,1669,1831,1993],[211,319,427,535,697,805,913,1021,1183,1291,1399,1507,1669,1777,1885,1993],[2047,2047,2047,2047,2047,2047,2047,2047,2047,2047,2047,2047,2047,2047,2047,2047]]}
{"born":{"sizes":[120,100,210,110,140,110,90,120,130]},"seed":449842,"hue":47,"ranges":[{"part":"ears","low":310},{"part":"horns","low":250},{"part":"head","low":140},{"part":"legs","low":140}],"answer":[[346,400,453,504,509,563],[393,447,449,503],[],[],[],[664,719,772,827],[1315,1368,1384,1436,1477,1545,267,483,645,861,1023,1239,1401,1617,1779,1995],[321,429,537,645,753,861,969,1077,1239,1347,1455,1563,1671,1779,1887,1995],[267,267,267,321,321,321,375,375,375,375,1995,1995,1995,2049,2049,2049]]}
