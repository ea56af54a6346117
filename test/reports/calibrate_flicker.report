Flicker        240.00 Hz
Exposure       200.0 ms
Display delay  80.4 ms, with its safety margin

16 test patches
Color              X    Y (cd/m²)            Z
#ff0000      82.4898      42.5335       3.8669
#00ff00      71.5099     143.0348      23.8401
#0000ff      36.0926      14.4363     190.0725
#000000  below range  below range  below range
#080808       0.0937       0.0986       0.1073
#101010       0.4301       0.4526       0.4929
#282828       3.2299       3.3982       3.7009
#404040       9.0815       9.5552      10.4056
#606060      22.1634      23.3199      25.3956
#808080      41.7274      43.9075      47.8216
#a0a0a0      68.1711      71.7262      78.1291
#c0c0c0     101.8158     107.1310     116.6613
#d8d8d8     131.9343     138.8096     151.1613
#f0f0f0     166.3422     175.0239     190.6130
#f7f7f7     177.2369     186.4643     203.0646
#ffffff     190.0790     199.9762     217.7904

20 grays, checked through the tables
Color    Y wanted   Y measured  ΔE before  ΔE after
#000000     black  below range       0.00      0.03
#050505    0.3041       0.3042       1.21      0.00
#0a0a0a    0.6075       0.6076       2.02      0.00
#0f0f0f    0.9558       0.9559       2.54      0.00
#1e1e1e    2.5967       2.5962       3.11      0.00
#2d2d2d    5.2479       5.2478       1.96      0.01
#3c3c3c    9.0362       9.0382       1.17      0.01
#4b4b4b   14.0700      14.0683       0.60      0.01
#5a5a5a   20.4452      20.4450       0.19      0.01
#696969   28.2480      28.2475       0.11      0.01
#787878   37.5578      37.5554       0.32      0.02
#878787   48.4479      48.4523       0.45      0.00
#969696   60.9868      61.0000       0.53      0.02
#a5a5a5   75.2391      75.2500       0.56      0.01
#b4b4b4   91.2659      91.2858       0.55      0.01
#c3c3c3  109.1253     109.1191       0.50      0.02
#d2d2d2  128.8727     128.9048       0.41      0.01
#e1e1e1  150.5612     150.5834       0.30      0.01
#f0f0f0  174.2418     174.2739       0.17      0.02
#ffffff  199.9636     200.0000       0.01      0.01

Target           sRGB grays, with a D65 white of 200.0 cd/m²
Error before     mean ΔE 0.84, worst 3.11 at #1e1e1e (predicted)
Remaining error  mean ΔE 0.01, worst 0.03 at #000000
