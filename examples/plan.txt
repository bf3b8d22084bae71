piece  from mm  to mm  grade   length mm  narrow end mm  scaled mm        m3   price   value
waste        0    592
cut        592    600
log        600   5900  veneer       5200            365        366  0.690739  225.00  155.42
cut       5900   5908
log       5908  10908  saw          4900            290        292  0.419019   99.50   41.69
cut      10908  10916
log      10916  15916  saw          4900            206        208  0.245077   99.50   24.39
cut      15916  15924
waste    15924  17892
cut      17892  17900
log      17900  20400  post         2400            109        111  0.036653    3.25    3.25
cut      20400  20408
waste    20408  22000

logs 17400 + trim 400 + kerf 48 + waste 4152 = 22000 mm
value 224.75
