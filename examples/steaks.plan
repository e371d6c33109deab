Shoulder
Belly
Rack
Loin steaks
Whole tenderloin
Ham
Rump roast
