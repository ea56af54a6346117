Flicker        none found
Exposure       200.0 ms
Display delay  66.3 ms, with its safety margin

36 test patches
Color           X  Y (cd/m²)         Z
#ff0000   82.7204    42.6264    5.0666
#00ff00   71.7570   143.1497   25.0429
#0000ff   36.0976    14.4391  190.1142
#000000    0.2278     0.0912    1.1997
#010101    0.2409     0.0970    1.2644
#020202    0.2410     0.0993    1.2507
#030303    0.2302     0.0992    1.1676
#040404    0.2121     0.0982    1.0330
#060606    0.1727     0.1015    0.7044
#080808    0.1551     0.1231    0.4310
#090909    0.1599     0.1431    0.3418
#0a0a0a    0.1741     0.1694    0.2864
#0b0b0b    0.1976     0.2021    0.2631
#0c0c0c    0.2302     0.2411    0.2710
#0e0e0e    0.3208     0.3375    0.3675
#101010    0.4301     0.4526    0.4929
#161616    0.8667     0.9119    0.9931
#171717    0.9559     1.0057    1.0953
#191919    1.1483     1.2081    1.3157
#1a1a1a    1.2516     1.3169    1.4341
#1b1b1b    1.3601     1.4310    1.5584
#1c1c1c    1.4734     1.5502    1.6882
#1f1f1f    1.8433     1.9394    2.1121
#222222    2.2589     2.3767    2.5884
#252525    2.7204     2.8622    3.1171
#282828    3.2298     3.3981    3.7008
#343434    5.7506     6.0503    6.5892
#404040    9.0802     9.5535   10.4043
#606060   22.1643    23.3197   25.3965
#808080   41.7281    43.9034   47.8132
#a0a0a0   68.1579    71.7143   78.1130
#c0c0c0  101.8158   107.1310  116.6613
#d8d8d8  131.9606   138.8334  151.1936
#f0f0f0  166.3553   175.0358  190.6130
#f7f7f7  177.2106   186.4524  203.0484
#ffffff  190.0790   199.9881  217.7904

20 grays, checked through the tables
Color    Y wanted  Y measured  ΔE before  ΔE after
#000000     black      0.0911       8.38      8.38
#050505    0.3946      0.4573       5.95      5.77
#0a0a0a    0.6980      0.7393       2.51      3.75
#0f0f0f    1.0462      1.0620       2.95      1.43
#1e1e1e    2.6867      2.6865       3.43      0.00
#2d2d2d    5.3373      5.3387       2.16      0.02
#3c3c3c    9.1247      9.1265       1.31      0.00
#4b4b4b   14.1574     14.1598       0.70      0.01
#5a5a5a   20.5311     20.5276       0.27      0.01
#696969   28.3322     28.3304       0.05      0.01
#787878   37.6398     37.6446       0.27      0.00
#878787   48.5274     48.5333       0.41      0.01
#969696   61.0634     61.0834       0.49      0.01
#a5a5a5   75.3125     75.3453       0.53      0.02
#b4b4b4   91.3356     91.3453       0.52      0.01
#c3c3c3  109.1909    109.1786       0.48      0.01
#d2d2d2  128.9337    128.9048       0.40      0.02
#e1e1e1  150.6173    150.5834       0.29      0.01
#f0f0f0  174.2924    174.2620       0.16      0.02
#ffffff  200.0084    200.0358       0.00      0.01

Target           sRGB grays, with a D65 white of 200.0 cd/m²
Error before     mean ΔE 1.56, worst 8.38 at #000000 (predicted)
Remaining error  mean ΔE 0.98, worst 8.38 at #000000
