Flicker        59.94 Hz
Exposure       200.2 ms
Display delay  186.8 ms, with its safety margin

12 test patches
Color              X    Y (cd/m²)            Z
#ff0000     135.7747      63.8950  below range
#00ff00      79.7034     207.5321      13.5345
#0000ff      57.6707      23.0686     303.7325
#000000  below range  below range  below range
#202020       1.8645       1.8986       2.3974
#404040       9.8522      10.2262      12.2513
#606060      26.1008      27.3975      31.8217
#808080      52.1072      55.1291      62.6359
#a0a0a0      89.1083      94.8457     105.9425
#c0c0c0     138.0725     147.7214     162.6922
#dfdfdf     197.8943     212.5732     231.4460
#ffffff     273.1480     294.4794     317.3440

20 grays, checked through the tables
Color    Y wanted   Y measured  ΔE before  ΔE after
#000000     black  below range       0.00      0.02
#050505    0.4241       0.4238       1.30      0.00
#0a0a0a    0.8476       0.8475       2.39      0.00
#0f0f0f    1.3336       1.3334       3.37      0.00
#1e1e1e    3.6234       3.6243       6.24      0.00
#2d2d2d    7.3229       7.3239       5.96      0.00
#3c3c3c   12.6093      12.6128       5.27      0.00
#4b4b4b   19.6337      19.6356       4.63      0.00
#5a5a5a   28.5299      28.5318       4.03      0.00
#696969   39.4184      39.4280       3.45      0.01
#787878   52.4097      52.4049       2.92      0.01
#878787   67.6062      67.6110       2.47      0.01
#969696   85.1037      85.1054       2.13      0.01
#a5a5a5  104.9920     105.0022       1.99      0.01
#b4b4b4  127.3566     127.3727       2.09      0.00
#c3c3c3  152.2785     152.2645       2.41      0.02
#d2d2d2  179.8349     179.8321       2.87      0.00
#e1e1e1  210.1001     210.0638       3.42      0.01
#f0f0f0  243.1452     243.1379       4.03      0.01
#ffffff  279.0386     279.0543       4.68      0.00

Target           sRGB grays, with a D65 white of 279.0 cd/m²
Error before     mean ΔE 3.28, worst 6.24 at #1e1e1e (predicted)
Remaining error  mean ΔE 0.01, worst 0.02 at #000000
