Flicker        59.94 Hz
Exposure       200.2 ms
Display delay  186.8 ms, with its safety margin

14 test patches
Color              X    Y (cd/m²)            Z
#ff0000     135.7747      63.8950  below range
#00ff00      79.7034     207.5321      13.5345
#0000ff      57.6707      23.0686     303.7325
#000000  below range  below range  below range
#080808       0.0669       0.0656       0.0919
#101010       0.3530       0.3526       0.4691
#282828       3.1869       3.2652       4.0539
#404040       9.8539      10.2282      12.2531
#606060      26.0971      27.3931      31.8169
#808080      52.1104      55.1325      62.6408
#a0a0a0      89.0952      94.8457     105.9264
#c0c0c0     138.0725     147.7095     162.6761
#dfdfdf     197.8680     212.5494     231.4138
#ffffff     273.1217     294.4675     317.3118

20 grays, checked through the tables
Color    Y wanted   Y measured  ΔE before  ΔE after
#000000     black  below range       0.00      0.02
#050505    0.4241       0.4242       1.30      0.00
#0a0a0a    0.8476       0.8476       2.39      0.00
#0f0f0f    1.3336       1.3333       3.37      0.00
#1e1e1e    3.6234       3.6236       6.24      0.00
#2d2d2d    7.3229       7.3223       5.96      0.00
#3c3c3c   12.6093      12.6113       5.27      0.00
#4b4b4b   19.6337      19.6417       4.63      0.01
#5a5a5a   28.5299      28.5346       4.03      0.00
#696969   39.4184      39.4294       3.46      0.01
#787878   52.4097      52.4197       2.93      0.00
#878787   67.6062      67.5872       2.47      0.01
#969696   85.1037      85.1054       2.14      0.01
#a5a5a5  104.9920     104.9784       2.00      0.01
#b4b4b4  127.3566     127.3608       2.09      0.00
#c3c3c3  152.2785     152.3120       2.40      0.01
#d2d2d2  179.8349     179.8559       2.86      0.00
#e1e1e1  210.1001     210.1233       3.42      0.01
#f0f0f0  243.1452     243.1498       4.03      0.00
#ffffff  279.0386     279.0900       4.69      0.01

Target           sRGB grays, with a D65 white of 279.0 cd/m²
Error before     mean ΔE 3.28, worst 6.24 at #1e1e1e (predicted)
Remaining error  mean ΔE 0.01, worst 0.02 at #000000
