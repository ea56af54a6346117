Target  sRGB grays
White   D65 at 32.0 cd/m², set by desk
Black   D65 at 0.200 cd/m², set by desk

Screen     Flicker  Display delay  Test patches  Worst ΔE left
desk     240.00 Hz        80.4 ms            16            0.0
oled    none found       172.5 ms            16            0.0

Color    ΔE apart  Verdict
#000000       0.0  agree
#050505       0.0  agree
#0a0a0a       0.0  agree
#0f0f0f       0.0  agree
#1e1e1e       0.0  agree
#2d2d2d       0.0  agree
#3c3c3c       0.0  agree
#4b4b4b       0.0  agree
#5a5a5a       0.0  agree
#696969       0.0  agree
#787878       0.0  agree
#878787       0.0  agree
#969696       0.0  agree
#a5a5a5       0.0  agree
#b4b4b4       0.0  agree
#c3c3c3       0.0  agree
#d2d2d2       0.0  agree
#e1e1e1       0.0  agree
#f0f0f0       0.0  agree
#ffffff       0.0  agree
#64748b       1.7  desk and oled differ
#6b7280       0.9  agree
#00ff00      36.7  desk and oled differ

21 of 23 colors agree
