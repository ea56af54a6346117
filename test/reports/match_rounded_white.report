Target  sRGB grays
White   D65 at 120.0 cd/m², set by --brightness
Black   D65 at 0.250 cd/m², set by dimmed

Screen     Flicker  Display delay  Test patches  Worst ΔE left
dimmed   847.00 Hz        70.2 ms            16            0.0
desk    none found        66.3 ms            16            0.0

Color    ΔE apart  Verdict
#000000       0.0  agree
#050505       0.0  agree
#0a0a0a       0.0  agree
#0f0f0f       0.0  agree
#1e1e1e       0.0  agree
#2d2d2d       0.0  agree
#3c3c3c       0.0  agree
#4b4b4b       0.0  agree
#5a5a5a       0.0  agree
#696969       0.0  agree
#787878       0.0  agree
#878787       0.0  agree
#969696       0.0  agree
#a5a5a5       0.0  agree
#b4b4b4       0.0  agree
#c3c3c3       0.0  agree
#d2d2d2       0.0  agree
#e1e1e1       0.0  agree
#f0f0f0       0.0  agree
#ffffff       0.0  agree
#64748b       0.0  agree

21 of 21 colors agree
