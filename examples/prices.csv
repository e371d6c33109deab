cut,price
Shoulder,6.50
Belly,9
Loin,10
Loin roast,12.50
Rack,14
Loin steaks,15
Whole tenderloin,22
Ham,7.99
Rump roast,
