carcass,cut,weight,trim,moisture
18,Pork side,40,1.8,0.5
18,Shoulder,10,,
18,Belly,5.9,,
18,Loin,9.6,1.6,0.1
18,Rack,3.4,,
18,Loin steaks,4,,
18,Whole tenderloin,0.5,,
18,Leg,12.2,1.4,0.1
18,Ham,8.6,,
18,Rump roast,2.1,,
19,Pork side,45,2.1,0.6
19,Shoulder,11.5,,
19,Belly,6.3,,
19,Loin,11.2,1.9,0.1
19,Rack,3.9,,
19,Loin steaks,4.7,,
19,Whole tenderloin,0.6,,
19,Leg,13.3,1.6,0.1
19,Ham,9.3,,
19,Rump roast,,,
