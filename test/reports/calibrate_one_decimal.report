Flicker        240.00 Hz
Exposure       204.2 ms
Display delay  80.4 ms, with its safety margin

16 test patches
Color        X  Y (cd/m²)      Z
#ff0000   99.6       52.0    5.7
#00ff00   86.5      172.0   29.5
#0000ff   35.6       15.0  182.7
#000000    1.1        1.2    1.1
#080808    1.2        1.3    1.1
#101010    1.6        1.7    1.4
#282828    4.6        5.1    3.8
#404040   11.1       12.3    9.2
#606060   25.8       28.3   22.3
#808080   48.1       52.5   43.1
#a0a0a0   78.3       85.2   72.3
#c0c0c0  117.0      126.8  110.7
#d8d8d8  151.9      164.2  146.0
#f0f0f0  191.8      207.0  187.0
#f7f7f7  204.5      220.5  200.1
#ffffff  219.4      236.5  215.8

20 grays, checked through the tables
Color    Y wanted  Y measured  ΔE before  ΔE after
#000000     black         1.2       1.66      1.66
#050505       1.5         1.5       2.19      0.01
#0a0a0a       1.8         1.8       3.06      0.00
#0f0f0f       2.1         2.1       3.99      0.00
#1e1e1e       3.7         3.7       6.45      0.00
#2d2d2d       6.2         6.2       8.19      0.00
#3c3c3c       9.8         9.8       9.57      0.00
#4b4b4b      14.6        14.6      10.71      0.02
#5a5a5a      20.7        20.7      11.64      0.01
#696969      28.1        28.1      12.41      0.02
#787878      37.0        37.0      13.05      0.02
#878787      47.4        47.4      13.59      0.00
#969696      59.4        59.4      14.05      0.01
#a5a5a5      73.0        73.0      14.43      0.01
#b4b4b4      88.3        88.3      14.74      0.01
#c3c3c3     105.3       105.3      14.99      0.00
#d2d2d2     124.2       124.2      15.18      0.01
#e1e1e1     144.9       144.9      15.32      0.01
#f0f0f0     167.5       167.5      15.42      0.03
#ffffff     192.0       192.0      15.47      0.01

Target           sRGB grays, with a D65 white of 192.0 cd/m²
Error before     mean ΔE 10.81, worst 15.47 at #ffffff (predicted)
Remaining error  mean ΔE 0.09, worst 1.66 at #000000
