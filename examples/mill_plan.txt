piece  from mm  to mm  grade   length mm  narrow end mm  scaled mm        m3   price  value
waste        0    838
cut        838    846
log        846   3546  veneer       2600            393        409  0.341594  260.00  88.81
cut       3546   3554
log       3554   6254  veneer       2600            360        377  0.290232  210.00  60.95
cut       6254   6262
log       6262  10062  saw          3700            305        306  0.272104  112.00  30.48
cut      10062  10070
log      10070  15070  saw          4900            220        222  0.189667   99.50  18.87
cut      15070  15078
log      15078  18178  pulp         3000            157        159  0.086978   32.00   2.78
cut      18178  18186
log      18186  20686  post         2400            103        105  0.033622    3.25   3.25
cut      20686  20694
waste    20694  22000

logs 19200 + trim 600 + kerf 56 + waste 2144 = 22000 mm
value 205.14
