== Every scanner holds 20,001 records ==
Stock
  B2  zinc   unknown (net movement 1)
  S1  lot-1  38..43
  S1  lot-2  31..36
  S2  lot-1  45..50
  S2  lot-2  27..34
  S3  lot-1  32
  S3  lot-2  48..76
Unexplained differences
  none
Shelves to recount
  S1  lot-1 (order unknown), lot-2 (order unknown)
  S2  lot-1 (order unknown), lot-2 (order unknown)
  S3  lot-2 (order unknown)
  B2  zinc (never counted)
Times ignored, as they contradict what was seen
  scanner1, scanner2, scanner3
  receive scanner1 S2 lot-2 19 08:06..08:08 had seen receive scanner1 B2 zinc 1 19:00
Network
  ticks 20014, packets sent 58499, repeated 5810, lost 27112
  crashes 1414, unsaved records dropped and fetched again 1475
  scanners replaced 1
