cut,weight,trim,moisture
Pork side,42,1.9,0.6
Shoulder,10.4,,
Belly,6.1,,
Loin,10.2,1.7,0.1
Rack,3.3,,
Loin steaks,3.9,,
Whole tenderloin,0.55,,
Leg,,1.5,0.1
Ham,8.9,,
Rump roast,2.2,,
