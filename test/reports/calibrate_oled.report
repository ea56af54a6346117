Flicker        59.94 Hz
Exposure       200.2 ms
Display delay  203.5 ms, with its safety margin

16 test patches
Color              X    Y (cd/m²)            Z
#ff0000     135.7771      63.8950  below range
#00ff00      79.7034     207.5321      13.5345
#0000ff      57.6707      23.0686     303.7325
#000000  below range  below range  below range
#080808       0.0669       0.0656       0.0919
#101010       0.3530       0.3526       0.4691
#282828       3.1872       3.2654       4.0543
#404040       9.8539      10.2282      12.2531
#606060      26.1069      27.4025      31.8276
#808080      52.1104      55.1325      62.6408
#a0a0a0      89.0820      94.8338     105.9103
#c0c0c0     138.0725     147.7095     162.6922
#d8d8d8     183.2642     196.6962     214.6725
#f0f0f0     236.0798     254.1150     275.1120
#f7f7f7     252.9971     272.5370     294.3831
#ffffff     273.0954     294.4437     317.2795

20 grays, checked through the tables
Color    Y wanted   Y measured  ΔE before  ΔE after
#000000     black  below range       0.00      0.02
#050505    0.4241       0.4243       1.30      0.00
#0a0a0a    0.8476       0.8476       2.39      0.00
#0f0f0f    1.3336       1.3335       3.37      0.00
#1e1e1e    3.6234       3.6231       6.24      0.00
#2d2d2d    7.3231       7.3238       5.96      0.00
#3c3c3c   12.6095      12.6119       5.27      0.00
#4b4b4b   19.6342      19.6318       4.63      0.01
#5a5a5a   28.5305      28.5322       4.02      0.00
#696969   39.4193      39.4228       3.45      0.00
#787878   52.4109      52.4155       2.92      0.00
#878787   67.6077      67.6110       2.47      0.02
#969696   85.1055      85.1054       2.14      0.01
#a5a5a5  104.9943     105.0022       2.00      0.01
#b4b4b4  127.3594     127.3727       2.09      0.00
#c3c3c3  152.2817     152.3001       2.40      0.01
#d2d2d2  179.8388     179.8321       2.87      0.01
#e1e1e1  210.1046     210.1589       3.42      0.01
#f0f0f0  243.1504     243.1735       4.04      0.01
#ffffff  279.0446     279.0662       4.69      0.01

Target           sRGB grays, with a D65 white of 279.0 cd/m²
Error before     mean ΔE 3.28, worst 6.24 at #1e1e1e (predicted)
Remaining error  mean ΔE 0.01, worst 0.02 at #000000
