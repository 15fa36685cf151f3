agreement,work,covers,unit,price,kg_per_box
A1,excavation,F402,sum,3200,
A2,excavation,grave,each,450,
A3,cleaning,leather,each,35,
A4,reporting,leather,sum,180,
A5,storage,leather,box,120,0.25
