time,lane,sale,event,sku,grams,code
2027-01-08T09:00:07.000+11:00,1,501,reading,,0,
2027-01-08T09:00:09.400+11:00,1,501,scan,1001,,
2027-01-08T09:00:10.900+11:00,1,501,reading,,2576,
2027-01-08T09:00:11.100+11:00,1,501,reading,,2096,
2027-01-08T09:00:13.600+11:00,1,501,scan,1008,,
2027-01-08T09:00:15.300+11:00,1,501,reading,,2433,
2027-01-08T09:00:15.500+11:00,1,501,reading,,2326,
2027-01-08T09:00:16.300+11:00,1,501,alert,,,WEIGHT_MISMATCH
2027-01-08T09:00:37.600+11:00,1,501,override,,,
2027-01-08T09:00:40.800+11:00,1,501,scan,1002,,
2027-01-08T09:00:41.900+11:00,1,501,reading,,3296,
2027-01-08T09:00:42.100+11:00,1,501,reading,,3085,
2027-01-08T09:02:04.000+11:00,2,502,reading,,0,
2027-01-08T09:02:04.900+11:00,2,502,reading,,153,
2027-01-08T09:02:05.100+11:00,2,502,reading,,78,
2027-01-08T09:02:05.900+11:00,2,502,alert,,,UNEXPECTED_ITEM
2027-01-08T09:02:18.100+11:00,2,502,override,,,
2027-01-08T09:02:20.500+11:00,2,502,scan,1006,,
2027-01-08T09:02:22.500+11:00,2,502,reading,,711,
2027-01-08T09:02:22.700+11:00,2,502,reading,,555,
2027-01-08T09:02:26.200+11:00,2,502,scan,1008,,
2027-01-08T09:02:27.900+11:00,2,502,reading,,895,
2027-01-08T09:02:28.100+11:00,2,502,reading,,788,
2027-01-08T09:02:28.900+11:00,2,502,alert,,,WEIGHT_MISMATCH
2027-01-08T09:02:49.000+11:00,2,502,override,,,
2027-01-08T09:02:51.300+11:00,2,502,scan,1005,,
2027-01-08T09:02:53.000+11:00,2,502,reading,,2058,
2027-01-08T09:02:53.200+11:00,2,502,reading,,1796,
2027-01-08T09:03:28.000+11:00,3,503,reading,,0,
2027-01-08T09:03:31.700+11:00,3,503,scan,1003,,
2027-01-08T09:03:33.400+11:00,3,503,reading,,772,
2027-01-08T09:03:33.600+11:00,3,503,reading,,594,
2027-01-08T09:03:37.900+11:00,3,503,scan,1008,,
2027-01-08T09:03:39.500+11:00,3,503,reading,,931,
2027-01-08T09:03:39.700+11:00,3,503,reading,,824,
2027-01-08T09:03:40.600+11:00,3,503,alert,,,WEIGHT_MISMATCH
2027-01-08T09:03:55.200+11:00,3,503,override,,,
2027-01-08T09:03:59.200+11:00,3,503,scan,1006,,
2027-01-08T09:04:00.800+11:00,3,503,scan,1002,,
2027-01-08T09:04:02.100+11:00,3,503,reading,,2368,
2027-01-08T09:04:02.300+11:00,3,503,reading,,2062,
2027-01-08T09:04:03.200+11:00,3,503,alert,,,UNEXPECTED_ITEM
2027-01-08T09:04:14.900+11:00,3,503,override,,,
2027-01-08T09:05:06.000+11:00,4,504,reading,,0,
2027-01-08T09:05:08.100+11:00,4,504,scan,1001,,
2027-01-08T09:05:09.300+11:00,4,504,reading,,2742,
2027-01-08T09:05:09.500+11:00,4,504,reading,,2263,
2027-01-08T09:05:10.300+11:00,4,504,alert,,,WEIGHT_MISMATCH
2027-01-08T09:05:27.400+11:00,4,504,override,,,
2027-01-08T09:05:30.200+11:00,4,504,scan,1005,,
2027-01-08T09:05:31.600+11:00,4,504,reading,,3626,
2027-01-08T09:05:31.800+11:00,4,504,reading,,3363,
2027-01-08T09:05:32.600+11:00,4,504,alert,,,WEIGHT_MISMATCH
2027-01-08T09:06:02.000+11:00,4,504,override,,,
2027-01-08T09:06:03.600+11:00,4,504,scan,1003,,
2027-01-08T09:06:04.900+11:00,4,504,reading,,4180,
2027-01-08T09:06:05.100+11:00,4,504,reading,,4001,
2027-01-08T09:06:06.000+11:00,4,504,alert,,,WEIGHT_MISMATCH
2027-01-08T09:06:18.500+11:00,4,504,override,,,
2027-01-08T09:06:20.900+11:00,4,504,scan,1002,,
2027-01-08T09:06:21.800+11:00,4,504,reading,,5035,
2027-01-08T09:06:22.000+11:00,4,504,reading,,4824,
2027-01-08T09:06:22.800+11:00,4,504,alert,,,WEIGHT_MISMATCH
2027-01-08T09:06:38.100+11:00,4,504,override,,,
2027-01-08T09:06:43.000+11:00,1,505,reading,,0,
2027-01-08T09:06:46.600+11:00,1,505,scan,1007,,
2027-01-08T09:06:47.500+11:00,1,505,reading,,1668,
2027-01-08T09:06:47.700+11:00,1,505,reading,,1340,
2027-01-08T09:06:50.500+11:00,1,505,scan,1008,,
2027-01-08T09:06:52.000+11:00,1,505,reading,,1679,
2027-01-08T09:06:52.200+11:00,1,505,reading,,1573,
2027-01-08T09:06:53.200+11:00,1,505,alert,,,WEIGHT_MISMATCH
2027-01-08T09:07:06.100+11:00,1,505,override,,,
2027-01-08T09:07:07.700+11:00,1,505,reading,,1446,
2027-01-08T09:07:07.900+11:00,1,505,reading,,1339,
2027-01-08T09:07:08.800+11:00,1,505,alert,,,ITEM_REMOVED
2027-01-08T09:07:26.500+11:00,1,505,override,,,
2027-01-08T09:07:28.300+11:00,1,505,reading,,1679,
2027-01-08T09:07:28.500+11:00,1,505,reading,,1573,
2027-01-08T09:07:31.000+11:00,1,505,scan,1009,,
2027-01-08T09:07:32.600+11:00,1,505,reading,,3009,
2027-01-08T09:07:32.800+11:00,1,505,reading,,2720,
2027-01-08T09:08:04.000+11:00,2,506,reading,,0,
2027-01-08T09:08:07.300+11:00,2,506,scan,1004,,
2027-01-08T09:08:08.500+11:00,2,506,reading,,316,
2027-01-08T09:08:08.700+11:00,2,506,reading,,213,
2027-01-08T09:08:11.100+11:00,2,506,scan,1010,,
2027-01-08T09:08:16.100+11:00,2,506,alert,,,NOT_BAGGED
2027-01-08T09:08:39.300+11:00,2,506,override,,,
2027-01-08T09:08:42.900+11:00,2,506,scan,4011,576,
2027-01-08T09:08:44.700+11:00,2,506,reading,,965,
2027-01-08T09:08:44.900+11:00,2,506,reading,,791,
2027-01-08T09:09:48.000+11:00,3,507,reading,,0,
2027-01-08T09:09:50.200+11:00,3,507,scan,1005,,
2027-01-08T09:09:51.100+11:00,3,507,reading,,1274,
2027-01-08T09:09:51.300+11:00,3,507,reading,,1013,
2027-01-08T09:09:56.100+11:00,3,507,scan,1008,,
2027-01-08T09:09:58.000+11:00,3,507,reading,,1352,
2027-01-08T09:09:58.200+11:00,3,507,reading,,1246,
2027-01-08T09:09:59.000+11:00,3,507,alert,,,WEIGHT_MISMATCH
2027-01-08T09:10:13.100+11:00,3,507,override,,,
2027-01-08T09:10:16.000+11:00,3,507,scan,1011,,
2027-01-08T09:10:21.000+11:00,3,507,alert,,,NOT_BAGGED
2027-01-08T09:10:34.600+11:00,3,507,override,,,
2027-01-08T09:11:18.000+11:00,4,508,reading,,0,
2027-01-08T09:11:20.900+11:00,4,508,scan,1006,,
2027-01-08T09:11:22.400+11:00,4,508,reading,,671,
2027-01-08T09:11:22.600+11:00,4,508,reading,,516,
2027-01-08T09:11:23.400+11:00,4,508,alert,,,WEIGHT_MISMATCH
2027-01-08T09:11:32.200+11:00,4,508,override,,,
2027-01-08T09:11:33.800+11:00,4,508,scan,1007,,
2027-01-08T09:11:35.000+11:00,4,508,reading,,2272,
2027-01-08T09:11:35.200+11:00,4,508,reading,,1946,
2027-01-08T09:11:36.100+11:00,4,508,alert,,,WEIGHT_MISMATCH
2027-01-08T09:11:50.700+11:00,4,508,override,,,
2027-01-08T09:11:52.600+11:00,4,508,scan,1004,,
2027-01-08T09:11:54.000+11:00,4,508,reading,,2280,
2027-01-08T09:11:54.200+11:00,4,508,reading,,2179,
2027-01-08T09:11:55.100+11:00,4,508,alert,,,WEIGHT_MISMATCH
2027-01-08T09:12:19.800+11:00,4,508,override,,,
2027-01-08T09:12:23.300+11:00,4,508,scan,1008,,
2027-01-08T09:12:25.300+11:00,4,508,reading,,2536,
2027-01-08T09:12:25.500+11:00,4,508,reading,,2430,
2027-01-08T09:12:26.400+11:00,4,508,alert,,,WEIGHT_MISMATCH
2027-01-08T09:12:36.700+11:00,4,508,override,,,
2027-01-08T09:12:53.000+11:00,1,509,reading,,0,
2027-01-08T09:12:55.100+11:00,1,509,scan,4011,793,
2027-01-08T09:12:56.200+11:00,1,509,reading,,1011,
2027-01-08T09:12:56.400+11:00,1,509,reading,,793,
2027-01-08T09:12:59.000+11:00,1,509,reading,,1939,
2027-01-08T09:12:59.200+11:00,1,509,reading,,1698,
2027-01-08T09:13:00.200+11:00,1,509,alert,,,UNEXPECTED_ITEM
2027-01-08T09:13:13.700+11:00,1,509,override,,,
2027-01-08T09:13:15.600+11:00,1,509,reading,,1034,
2027-01-08T09:13:15.800+11:00,1,509,reading,,793,
2027-01-08T09:13:19.700+11:00,1,509,scan,1006,,
2027-01-08T09:13:21.000+11:00,1,509,reading,,1425,
2027-01-08T09:13:21.200+11:00,1,509,reading,,1269,
2027-01-08T09:14:43.000+11:00,2,510,reading,,0,
2027-01-08T09:14:46.400+11:00,2,510,scan,1002,,
2027-01-08T09:14:47.700+11:00,2,510,reading,,966,
2027-01-08T09:14:47.900+11:00,2,510,reading,,754,
2027-01-08T09:14:52.400+11:00,2,510,scan,1008,,
2027-01-08T09:14:54.000+11:00,2,510,reading,,1093,
2027-01-08T09:14:54.200+11:00,2,510,reading,,987,
2027-01-08T09:14:55.000+11:00,2,510,alert,,,WEIGHT_MISMATCH
2027-01-08T09:15:23.400+11:00,2,510,override,,,
2027-01-08T09:15:24.900+11:00,2,510,scan,1001,,
2027-01-08T09:15:26.000+11:00,2,510,reading,,3567,
2027-01-08T09:15:26.200+11:00,2,510,reading,,3088,
2027-01-08T09:15:31.700+11:00,2,510,reading,,3147,
2027-01-08T09:15:31.900+11:00,2,510,reading,,3086,
2027-01-08T09:15:32.900+11:00,2,510,alert,,,UNEXPECTED_ITEM
2027-01-08T09:15:42.200+11:00,2,510,override,,,
2027-01-08T09:16:18.000+11:00,3,511,reading,,0,
2027-01-08T09:16:20.100+11:00,3,511,scan,1009,,
2027-01-08T09:16:21.900+11:00,3,511,reading,,1432,
2027-01-08T09:16:22.100+11:00,3,511,reading,,1145,
2027-01-08T09:16:26.100+11:00,3,511,scan,1004,,
2027-01-08T09:16:27.100+11:00,3,511,reading,,1462,
2027-01-08T09:16:27.300+11:00,3,511,reading,,1360,
2027-01-08T09:16:30.100+11:00,3,511,scan,1003,,
2027-01-08T09:16:31.400+11:00,3,511,reading,,2127,
2027-01-08T09:16:31.600+11:00,3,511,reading,,1948,
2027-01-08T09:17:27.000+11:00,1,512,reading,,0,
2027-01-08T09:17:30.900+11:00,1,512,scan,1005,,
2027-01-08T09:17:31.800+11:00,1,512,reading,,1285,
2027-01-08T09:17:32.000+11:00,1,512,reading,,1021,
2027-01-08T09:17:34.500+11:00,1,512,scan,1006,,
2027-01-08T09:17:36.100+11:00,1,512,reading,,1661,
2027-01-08T09:17:36.300+11:00,1,512,reading,,1504,
