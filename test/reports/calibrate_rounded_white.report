Flicker        none found
Exposure       200.0 ms
Display delay  66.3 ms, with its safety margin

16 test patches
Color        X  Y (cd/m²)      Z
#ff0000   62.0       32.1    3.1
#00ff00   53.8      107.3   18.1
#0000ff   21.8        8.9  114.1
#000000    0.2        0.2    0.2
#080808    0.3        0.3    0.3
#101010    0.5        0.6    0.5
#282828    2.6        2.8    2.5
#404040    6.8        7.3    6.7
#606060   16.2       17.4   15.9
#808080   30.3       32.6   29.8
#a0a0a0   49.3       53.2   48.5
#c0c0c0   73.5       79.3   72.3
#d8d8d8   95.2      102.6   93.6
#f0f0f0  120.0      129.4  118.0
#f7f7f7  127.8      137.8  125.7
#ffffff  137.1      147.8  134.8

20 grays, checked through the tables
Color    Y wanted  Y measured  ΔE before  ΔE after
#000000     black         0.2       0.55      0.55
#050505       0.4         0.4       1.32      0.00
#0a0a0a       0.6         0.6       2.02      0.00
#0f0f0f       0.8         0.8       2.44      0.00
#1e1e1e       1.8         1.8       3.12      0.00
#2d2d2d       3.4         3.4       3.76      0.00
#3c3c3c       5.7         5.7       4.87      0.00
#4b4b4b       8.7         8.7       6.02      0.00
#5a5a5a      12.5        12.5       7.11      0.00
#696969      17.2        17.2       8.13      0.00
#787878      22.7        22.7       9.08      0.00
#878787      29.3        29.3       9.96      0.00
#969696      36.8        36.8      10.78      0.00
#a5a5a5      45.3        45.3      11.56      0.00
#b4b4b4      54.9        54.9      12.29      0.00
#c3c3c3      65.6        65.6      12.99      0.02
#d2d2d2      77.4        77.4      13.64      0.02
#e1e1e1      90.4        90.4      14.28      0.03
#f0f0f0     104.6       104.6      14.89      0.01
#ffffff     120.0       120.0      15.48      0.01

Target           sRGB grays, with a D65 white of 120.0 cd/m²
Error before     mean ΔE 8.22, worst 15.48 at #ffffff (predicted)
Remaining error  mean ΔE 0.03, worst 0.55 at #000000
