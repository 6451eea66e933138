grave,style,count
KH-01,red beaker,4
KH-01,iron bit,1
KH-02,bone cheekpiece,3
KH-02,cord-marked pot,7
KH-02,bronze bit,2
KH-03,wave-line jar,2
KH-03,iron stirrup,6
KH-03,gilt buckle,1
KH-04,cord-marked pot,3
KH-04,bronze bit,4
KH-04,red beaker,1
KH-05,iron bit,3
KH-05,wave-line jar,7
KH-05,iron stirrup,1
KH-06,,
KH-07,bone cheekpiece,6
KH-07,cord-marked pot,4
KH-08,,
KH-09,bronze bit,3
KH-09,red beaker,8
KH-10,wave-line jar,1
KH-11,bone cheekpiece,1
KH-11,cord-marked pot,4
KH-11,bronze bit,5
KH-11,red beaker,1
KH-12,iron bit,6
KH-12,wave-line jar,3
Тамир-1,birch-bark cup,5
Тамир-2,birch-bark cup,4
Тамир-2,antler toggle,3
Тамир-3,birch-bark cup,1
Тамир-3,antler toggle,6
Тамир-4,glass bead,3
