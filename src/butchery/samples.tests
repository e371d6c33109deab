import ./pieces { Piece }
import ./trees { Tree }
import ./weights { Weight }

// The tenderloin's head can leave with the loin or with the leg, so cuts far apart can clash.
pub fn pork() -> Tree {
  var tree = Tree.new("Side")
  tree.add_muscle("eye", ["rib end", "center"])
  tree.add_muscle("tenderloin", ["head", "tail"])
  tree.add_muscle("rump")
  tree.add_muscle("ham")

  tree.add_section("Loin", "Side")
  tree.add_cut("Roast", "Loin", ["eye"])
  tree.add_cut("Rack", "Loin", ["eye/rib end"])
  tree.add_cut("Steaks", "Loin", ["eye/center"])
  tree.add_cut("Tenderloin", "Loin", ["tenderloin"])

  tree.add_section("Leg", "Side")
  tree.add_cut("Ham", "Leg", ["ham"])
  tree.add_cut("Chump", "Leg", ["rump", "tenderloin/head"])
  tree.add_cut("Chump chops", "Chump", ["rump", "tenderloin/head"])
  tree.add_cut("Rump steaks", "Chump", ["rump"])
  tree
}

// A loin that balances at 10 with a rack of 4 and steaks of 5.
pub fn loin(weight: Weight?, rack: Weight?, steaks: Weight?) -> Piece {
  children: List<Piece> = [
    Piece { name: "Rack", weight: rack },
    Piece { name: "Steaks", weight: steaks },
  ]
  Piece { name: "Loin", weight, trim: 0.75, moisture: 0.25, children }
}

// A side that balances at 20 with a loin of 10.
pub fn side(weight: Weight?, take its_loin: Piece) -> Piece {
  Piece {
    name: "Side",
    weight,
    trim: 1.5,
    moisture: 0.5,
    children: [its_loin, Piece { name: "Leg", weight: 8 }],
  }
}

pub const pork_file = """
  # The same tree as the sample's.
  muscle eye: rib end, center
  muscle tenderloin : head,tail
  muscle rump
  muscle ham

  carcass Side
    Loin
      Roast: eye
      Rack: eye/rib end
      Steaks: eye/center
      Tenderloin: tenderloin
    Leg
      Ham: ham
  # A comment doesn't end the leg.
      Chump: rump, tenderloin/head
        Chump chops: rump, tenderloin/head
        Rump steaks: rump
  """

// A butcher's name for a cut may have a catalog number at either end, or start like a keyword.
pub fn numbered(style: u8, number: Int) -> Text {
  names: List<Text> = [
    "#{number}",
    "#{number}A Rib",
    "{number} Rib",
    "Rib #{number}",
    "Rib # {number}",
    "muscle {number}",
    "carcass {number}",
  ]
  names[Int(style) % names.size]
}
