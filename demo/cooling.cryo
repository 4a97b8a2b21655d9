CRYOLOG 1
t=0 T=9 B=0 I=0.001 V=0.002003
t=1 I=-0.001 V=-0.001997
t=2 T=8 I=0.001 V=0.002003
t=3 I=-0.001 V=-0.001997
t=4 T=7 I=0.001 V=0.000003
t=5 I=-0.001
