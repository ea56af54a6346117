Flicker        none found
Exposure       200.0 ms
Display delay  66.3 ms, with its safety margin

16 test patches
Color           X  Y (cd/m²)         Z
#ff0000   83.4244    44.0525    5.2461
#00ff00   72.5708   143.5703   25.0227
#0000ff   23.1987    10.5192  114.3457
#000000    1.7568     1.9426    1.4179
#080808    1.8420     2.0368    1.4867
#101010    2.1497     2.3770    1.7351
#282828    4.7114     5.2095    3.8026
#404040   10.0628    11.1267    8.1217
#606060   22.0330    24.3624   17.7827
#808080   39.9295    44.1513   32.2271
#a0a0a0   64.1350    70.9158   51.7633
#c0c0c0   94.9079   104.9286   76.5968
#d8d8d8  122.4474   135.3929   98.8388
#f0f0f0  153.9474   170.2262  124.2581
#f7f7f7  163.8685   181.1905  132.2581
#ffffff  175.6316   194.2143  141.7742

20 grays, checked through the tables
Color    Y wanted  Y measured  ΔE before  ΔE after
#000000     black      1.9421       6.65      6.65
#050505    2.1218      2.1224       6.73      0.00
#0a0a0a    2.3010      2.3015       6.89      0.00
#0f0f0f    2.5066      2.5066       7.10      0.00
#1e1e1e    3.4754      3.4759       8.25      0.00
#2d2d2d    5.0407      5.0405      10.18      0.00
#3c3c3c    7.2774      7.2780      12.47      0.00
#4b4b4b   10.2495     10.2516      14.82      0.01
#5a5a5a   14.0135     14.0161      17.11      0.01
#696969   18.6205     18.6228      19.29      0.00
#787878   24.1172     24.1115      21.37      0.01
#878787   30.5469     30.5409      23.36      0.01
#969696   37.9502     37.9554      25.27      0.01
#a5a5a5   46.3651     46.3710      27.09      0.01
#b4b4b4   55.8277     55.8357      28.85      0.00
#c3c3c3   66.3722     66.3691      30.54      0.01
#d2d2d2   78.0315     78.0358      32.20      0.00
#e1e1e1   90.8369     90.8453      33.80      0.03
#f0f0f0  104.8184    104.8453      35.37      0.03
#ffffff  120.0052    120.0120      36.88      0.00

Target           sRGB grays, with a D65 white of 120.0 cd/m²
Error before     mean ΔE 20.21, worst 36.88 at #ffffff (predicted)
Remaining error  mean ΔE 0.34, worst 6.65 at #000000
