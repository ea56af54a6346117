Flicker        none found
Exposure       200.0 ms
Display delay  66.3 ms, with its safety margin

16 test patches
Color              X    Y (cd/m²)            Z
#ff0000      82.4924      42.5351       3.8669
#00ff00      71.5292     143.0582      23.8432
#0000ff      36.0976      14.4391     190.1135
#000000  below range  below range  below range
#080808       0.0937       0.0985       0.1073
#101010       0.4301       0.4526       0.4929
#282828       3.2298       3.3981       3.7008
#404040       9.0801       9.5535      10.4043
#606060      22.1643      23.3197      25.3965
#808080      41.7282      43.9034      47.8132
#a0a0a0      68.1711      71.7143      78.0968
#c0c0c0     101.8158     107.1310     116.6775
#d8d8d8     131.9606     138.8334     151.2097
#f0f0f0     166.3553     175.0358     190.6291
#f7f7f7     177.2106     186.4524     203.0646
#ffffff     190.0790     199.9881     217.8065

20 grays, checked through the tables
Color    Y wanted   Y measured  ΔE before  ΔE after
#000000     black  below range       0.00      0.03
#050505    0.3041       0.3044       1.21      0.00
#0a0a0a    0.6077       0.6077       2.02      0.00
#0f0f0f    0.9560       0.9559       2.54      0.00
#1e1e1e    2.5973       2.5970       3.12      0.00
#2d2d2d    5.2490       5.2493       1.96      0.00
#3c3c3c    9.0381       9.0403       1.17      0.00
#4b4b4b   14.0730      14.0771       0.61      0.00
#5a5a5a   20.4495      20.4448       0.19      0.00
#696969   28.2540      28.2550       0.10      0.00
#787878   37.5658      37.5714       0.31      0.00
#878787   48.4581      48.4655       0.44      0.00
#969696   60.9997      61.0120       0.52      0.03
#a5a5a5   75.2551      75.2739       0.55      0.01
#b4b4b4   91.2853      91.3096       0.54      0.02
#c3c3c3  109.1485     109.1548       0.49      0.02
#d2d2d2  128.9001     128.8929       0.41      0.01
#e1e1e1  150.5932     150.5715       0.30      0.01
#f0f0f0  174.2788     174.3096       0.16      0.01
#ffffff  200.0061     200.0000       0.00      0.00

Target           sRGB grays, with a D65 white of 200.0 cd/m²
Error before     mean ΔE 0.83, worst 3.12 at #1e1e1e (predicted)
Remaining error  mean ΔE 0.01, worst 0.03 at #000000
