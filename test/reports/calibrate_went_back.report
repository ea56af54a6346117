Flicker        none found
Exposure       200.0 ms
Display delay  66.3 ms, with its safety margin

26 test patches
Color              X    Y (cd/m²)            Z
#ff0000      82.4924      42.5351       3.8669
#00ff00      71.5292     143.0582      23.8432
#0000ff      36.0976      14.4391     190.1135
#000000  below range  below range  below range
#080808       0.0937       0.0985       0.1073
#101010       0.4301       0.4526       0.4929
#282828       3.2298       3.3981       3.7008
#2e2e2e       4.3919       4.6208       5.0324
#343434       5.7521       6.0519       6.5908
#3a3a3a       7.3142       7.6955       8.3808
#404040       9.0805       9.5543      10.4044
#484848      12.1648      13.1749      13.6165
#505050      15.6433      17.2218      17.2705
#545454      17.1699      18.6821      19.1446
#585858      18.6241      19.9052      21.0742
#5a5a5a      19.3944      20.5658      22.0851
#5c5c5c      20.2291      21.3337      23.1360
#5e5e5e      21.1626      22.2669      24.2476
#606060      22.1644      23.3198      25.3965
#808080      41.7282      43.9034      47.8134
#a0a0a0      68.1711      71.7262      78.1130
#c0c0c0     101.8158     107.1310     116.6775
#d8d8d8     131.9606     138.8334     151.2097
#f0f0f0     166.3553     175.0239     190.6130
#f7f7f7     177.2106     186.4524     203.0484
#ffffff     190.0790     199.9881     217.8065

20 grays, checked through the tables
Color    Y wanted   Y measured  ΔE before  ΔE after
#000000     black  below range       0.00      0.03
#050505    0.3041       0.3044       1.21      0.00
#0a0a0a    0.6077       0.6077       2.02      0.00
#0f0f0f    0.9560       0.9560       2.54      0.00
#1e1e1e    2.5973       2.5976       3.12      0.00
#2d2d2d    5.2490       5.2497       1.96      0.00
#3c3c3c    9.0381       9.0654       1.20      0.11
#4b4b4b   14.0730      14.1215       3.38      0.15
#5a5a5a   20.4495      20.4516       0.76      0.00
#696969   28.2540      28.2512       0.10      0.01
#787878   37.5658      37.5653       0.31      0.00
#878787   48.4581      48.4686       0.45      0.01
#969696   60.9997      60.9881       0.52      0.01
#a5a5a5   75.2551      75.2739       0.55      0.02
#b4b4b4   91.2853      91.2977       0.54      0.01
#c3c3c3  109.1485     109.1548       0.49      0.01
#d2d2d2  128.9001     128.8810       0.41      0.01
#e1e1e1  150.5932     150.6072       0.30      0.00
#f0f0f0  174.2788     174.3215       0.16      0.02
#ffffff  200.0061     199.9762       0.00      0.01

Target           sRGB grays, with a D65 white of 200.0 cd/m²
Error before     mean ΔE 1.00, worst 3.38 at #4b4b4b (predicted)
Remaining error  mean ΔE 0.02, worst 0.15 at #4b4b4b
