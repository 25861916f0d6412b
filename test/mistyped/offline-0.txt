== Every scanner holds 4,001 records ==
Stock
  B2  zinc   unknown (net movement 1)
  S1  lot-1  -3..26
  S1  lot-2  16..33
  S2  lot-1  15..28
  S2  lot-2  28..58
  S3  lot-1  17..30
  S3  lot-2  2..31
Unexplained differences
  none
Shelves to recount
  S1  lot-1 (may be below zero), lot-2 (order unknown)
  S2  lot-1 (order unknown), lot-2 (order unknown)
  S3  lot-1 (order unknown), lot-2 (order unknown)
  B2  zinc (never counted)
Times ignored, as they contradict what was seen
  scanner1
  receive scanner1 S2 lot-2 19 08:06..08:08 had seen receive scanner1 B2 zinc 1 19:00
Network
  ticks 4108, packets sent 6838, repeated 661, lost 4701
  crashes 275, unsaved records dropped and fetched again 103
