# Let go from a beach. The tracker had a few bad moments.
time,height (m),east (m),north (m)
14:00:00,4,0,0
14:01:00,4,0,0
14:02:00,155,-95,330
14:03:00,310,-215,730
14:04:00,455,-330,1105
14:05:00,610,-420,1420
14:06:00,760,-390,1455
14:07:00,905,-335,1440
14:07:00,905,-335,1440
14:08:00,1060,-265,1400
14:09:00,1210,-90,1050
14:10:00,no fix,,
14:11:00,1505,290,290
14:12:00,1660,470,-60
14:13:00,1810,1010,-130
14:14:00,1955,1590,-170
14:15:00,65535,2150,-190
14:16:00,2260,2730,-230
14:17:00,2405,3320,-240
14:18:00,2560,3800,200
14:19:00,2710,4260,690
14:20:00,2855,4750,1190
14:21:00,3010,5220,1720
