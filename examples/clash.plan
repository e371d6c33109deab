Loin roast
Loin steaks
Whole tenderloin
Chump chops
