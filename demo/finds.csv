bag,feature,material,pieces,kg
B1,F101,pottery,210,3.15
B2,F110,pottery,385,6.2
B3,F112,pottery,640,11.48
B4,F201,pottery,265,4.07
B5,F112,animal bone,310,5.9
B6,F201,animal bone,120,2.35
B7,F301,tile,64,2.6
B8,F402,leather,3,0.42
