form,pages,corrects,implies
W-2,1,,
W-2c,1,W-2,
1099-B,2,,
1099-B corrected,2,1099-B,
1099-SA,1,,5498-SA
5498-SA,1,,
1098,1,,Property tax bill from anyone
Property tax bill,1,,
