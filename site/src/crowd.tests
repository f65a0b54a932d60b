// A crowd of ordinary names, in all sorts of hands, for the tests that count how often something
// happens.
import ./alphabet { Hand }
import ./dice { Dice }
import ./hands
import ./samples
import ./signature { Signature }
import ./stationery { Breadth, Cut, Slant }
import ./vector { at }

const printed_names = """
  Ed,Bill,Kit,Al,Anna,Jill,Li,Liz,Jo,Ty,Eve,Max,Lily,Pip,Meg,Ivy,Flo,Amy,Peggy,Philip,Margaret,Bob
  Otto,Sue,Joe,Gus,Leo,Eva,Emma,Olivia,Noah,Liam,Ben,Sam,Dan,Tim,Ian,Zoe,Ruth,Rose,Carl,Cleo,Coco
  Oscar,Hugo,Hannah,David,George,Grace,Frank,Fiona,Paul,Nina,Mark,Kate,Jack,Iris,Quinn,Steve,Una
  Vera,Wendy,Yusuf,Zach,TOM,ANN,BOB,NEIL,MARY,OTTO,emma,sam,Will Hall,Ann Lee,Jo March,John Smith
  Bob Ross,Ed Wood,Sara Cole,Li Na
  """

const joined_names = """
  Amelia,Henry,Lady Jane,Anna,Alan,Adam,Amy,Andy,Harry,Helen,Hilary,Jan,Jane,Jeremy,Jenny,Jim,Lena
  Lily,Liam,Linda,Larry,Leila,Adele,Aidan,Alma,Hal,Jade,Jamie,Al,Li,Ann,Ada,Jill,Lyn,Amir,Jared
  Ann Lee,Jim Hall,emma,mary
  """

pub type Script = printed | joined

// Each number gives the next name on the list, with a hand and a nib of its own.
pub fn member(script: Script, number: Size) -> Signature {
  list = if script == :printed { printed_names } else { joined_names }
  names = list.replace("\n", ",").split(',').list().map(name => copy name)
  name = names[number % names.size]
  var dice = Dice(number)
  hand = hand_for(name, edit dice)
  strokes = match script {
    :printed => hand.print(name, seed: number).strokes
    :joined => hands.moved(samples.joined_up(name), place => {
      from_middle = (place - at(500.0, 360.0)) * (hand.size / 64.0)
      at(500.0 + from_middle.x, 360.0 + from_middle.y + hand.slope * from_middle.x)
    })
  }

  breadth = dice.one_of(Breadth.all) else panic("there are three")
  slant = dice.one_of(Slant.all) else panic("there are three")
  Signature(Cut { breadth, slant }.nib(), strokes)
}

// A long name is written small enough to fit the pad.
pub fn hand_for(name: Str, edit dice: Dice) -> Hand {
  unsteadiness = if dice.chance(0.6) { dice.between(0.0, 1.0) } else { 0.0 }
  Hand {
    size: min(dice.between(28.0, 80.0), 550.0 / F64(name.size)),
    tallness: dice.between(1.5, 2.5),
    slope: dice.between(-0.12, 0.12),
    lean: dice.between(-0.05, 0.3),
    wobble: 0.08 * unsteadiness,
    shake: 1.5 * unsteadiness,
  }
}
