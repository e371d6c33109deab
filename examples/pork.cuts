# A side of pork, simplified.
muscle shoulder: collar, picnic
muscle loin eye: rib end, center
muscle tenderloin: head, tail
muscle belly
muscle rump
muscle ham

carcass Pork side
  Shoulder: shoulder
    Boston butt: shoulder/collar
    Picnic: shoulder/picnic
  Belly: belly
  # The loin and the leg list no meat, since the tenderloin's head can go with either.
  Loin
    Loin roast: loin eye
    Rack: loin eye/rib end
    Loin steaks: loin eye/center
    Whole tenderloin: tenderloin
    Short tenderloin: tenderloin/tail
  Leg
    Ham: ham
    Rump roast: rump
    Chump: rump, tenderloin/head
      Chump chops: rump, tenderloin/head
