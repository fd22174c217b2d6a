title Front-drive transaxle
shaft in
shaft pinion
shaft idler
shaft diff
input in
output diff
gear i1 11 on in
gear o1 38 loose on pinion
mesh i1 o1
gear i2 21 on in
gear o2 40 loose on pinion
mesh i2 o2
gear i3 29 loose on in
gear o3 38 on pinion
mesh i3 o3
gear i4 33 loose on in
gear o4 32 on pinion
mesh i4 o4
gear i5 38 loose on in
gear o5 31 on pinion
mesh i5 o5
gear iR 12 on in
gear idl 29 on idler
gear oR 39 loose on pinion
mesh iR idl oR
gear fd 17 on pinion
gear ring 69 on diff
mesh fd ring
clutch S1 o1
clutch S2 o2
clutch S3 i3
clutch S4 i4
clutch S5 i5
clutch SR oR
order fd i1 iR i2 i3 i4 i5
