== Every scanner holds 4,001 records ==
Stock
  B2  zinc   unknown (net movement 1)
  S1  lot-1  27
  S1  lot-2  37..60
  S2  lot-1  13..41
  S2  lot-2  27..59
  S3  lot-1  18..41
  S3  lot-2  30..64
Unexplained differences
  S1  lot-1  shortage of 17..175 between scanner3's 45 at 123:32..123:40 and scanner3's 40 at 207:12..207:17
  S1  lot-1  too many orderings to tell if one fits all 173 counts from scanner1's 48 at 08:36..08:41 to scanner2's 27 at 242:25, allowing for the differences above
  S1  lot-2  shortage of 23..282 between scanner3's 34 at 21:26..21:49 and scanner3's 44 at 179:51..180:23
  S1  lot-2  too many orderings to tell if one fits all 187 counts from scanner1's 25 at 18:12..18:14 to scanner2's 48 at 241:54..242:20, allowing for the differences above
  S2  lot-1  shortage of 19..285 between scanner2's 52 at 35:55..36:02 and scanner3's 13 at 141:25..141:29
  S2  lot-1  too many orderings to tell if one fits all 206 counts from scanner1's 43 at 15:20..15:38 to scanner2's 36 at 241:21..241:46, allowing for the differences above
  S2  lot-2  shortage of 15..243 between scanner2's 44 at 32:12..32:44 and scanner3's 18 at 173:13..173:16
  S2  lot-2  too many orderings to tell if one fits all 185 counts from scanner1's 34 at 09:47..09:51 to scanner3's 39 at 240:24..240:31, allowing for the differences above
  S3  lot-1  shortage of 4..207 between scanner3's 41 at 21:29..21:43 and scanner2's 32 at 136:31..136:49
  S3  lot-1  shortage of 1..202 between scanner2's 53 at 203:11..203:18 and scanner3's 27 at 218:04..218:10
  S3  lot-1  too many orderings to tell if one fits all 182 counts from scanner1's 29 at 17:02..17:05 to scanner2's 23 at 240:04..240:07, allowing for the differences above
  S3  lot-2  shortage of 18..297 between scanner3's 47 at 09:50..10:19 and scanner2's 50 at 116:05..116:12
  S3  lot-2  too many orderings to tell if one fits all 205 counts from scanner1's 54 at 09:33..09:38 to scanner2's 42 at 240:53..240:59, allowing for the differences above
Shelves to recount
  S1  lot-1 (counts not fully checked), lot-2 (counts not fully checked)
  S2  lot-1 (counts not fully checked), lot-2 (counts not fully checked)
  S3  lot-1 (counts not fully checked), lot-2 (counts not fully checked)
  B2  zinc (never counted)
Times ignored, as they contradict what was seen
  scanner1
  receive scanner1 S2 lot-2 19 08:06..08:08 had seen receive scanner1 B2 zinc 1 19:00
Network
  ticks 4108, packets sent 6930, repeated 676, lost 4610
  crashes 270, unsaved records dropped and fetched again 44
