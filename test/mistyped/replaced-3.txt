== Every scanner holds 20,001 records ==
Stock
  B2  zinc   unknown (net movement 1)
  S1  lot-1  31..51
  S1  lot-2  23..49
  S2  lot-1  34..60
  S2  lot-2  24..51
  S3  lot-1  30..64
  S3  lot-2  52..83
Unexplained differences
  S1  lot-1  no ordering fits both scanner3's 31 at 07:56..08:00 and scanner1's 48 at 08:36..08:41
  S1  lot-1  shortage of 9..20 between scanner1's 48 at 08:36..08:41 and scanner2's 15 at 18:36..18:54
  S1  lot-1  shortage of 8..34 between scanner3's 26 at 19:00..19:07 and scanner3's 29 at 43:53..43:56
  S1  lot-1  shortage of 3..10 between scanner2's 33 at 67:53..67:58 and scanner2's 29 at 86:03..86:07
  S1  lot-1  shortage of 2..21 between scanner2's 50 at 93:18..93:23 and scanner2's 13 at 96:38..96:45
  S1  lot-1  shortage of 310..388 between scanner2's 21 at 102:07..102:13 and scanner3's 33 at 1154:31..1154:38
  S1  lot-1  shortage of 4..34 between scanner1's 34 at 1156:22..1156:40 and scanner3's 32 at 1169:22..1169:31
  S1  lot-2  shortage of 378 between scanner2's 59 at 09:13..09:20 and scanner1's 33 at 1160:10..1160:16
  S2  lot-1  shortage of 325..356 between scanner2's 49 at 10:03..10:11 and scanner3's 30 at 1155:13..1155:20
  S2  lot-2  shortage of 263..285 between scanner2's 40 at 29:58..30:04 and scanner2's 39 at 1151:54..1151:59
  S2  lot-2  shortage of 3..26 between scanner2's 62 at 1157:14..1157:18 and scanner2's 48 at 1160:42..1160:50
  S2  lot-2  shortage of 1..25 between scanner3's 47 at 1165:03..1165:10 and scanner3's 25 at 1168:19..1168:23
  S3  lot-1  shortage of 396..431 between scanner3's 47 at 09:45..09:49 and scanner1's 33 at 1151:56..1152:06
  S3  lot-2  shortage of 322..349 between scanner3's 47 at 09:50..10:19 and scanner1's 53 at 1150:40..1150:41
  S3  lot-2  no ordering fits all 9 counts from scanner2's 29 at 1154:10..1154:15 to scanner2's 52 at 1169:42..1169:50
Shelves to recount
  S1  lot-1 (shortage), lot-2 (order unknown)
  S2  lot-2 (shortage), lot-1 (order unknown)
  S3  lot-2 (counts don't add up), lot-1 (order unknown)
  B2  zinc (never counted)
Times ignored, as they contradict what was seen
  scanner1, scanner2, scanner3
  receive scanner1 S2 lot-2 19 08:06..08:08 had seen receive scanner1 B2 zinc 1 19:00
Network
  ticks 20014, packets sent 58024, repeated 5767, lost 26772
  crashes 1419, unsaved records dropped and fetched again 2397
  scanners replaced 1
