earlier,later
KH-02,KH-09
KH-09,KH-06
KH-06,KH-05
