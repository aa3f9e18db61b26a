// The petty civic disputes. They're only names for the motions, and have no effect on any vote.
import random
import ./rounds { Round }
import ./voting { Motion }

// So that a title fits its column on the narrowest screen.
const max_title_width = 28

pub data Dispute {
  name: Text,
  story: Text,
  // In the order of Motion: the proposal, five amendments and two decoys.
  titles: List<Text>,
  if_carried: Text,
  if_lost: Text,
}

pub fn Dispute.title(self, motion: Motion) -> Str { @titles[Int(motion)] }

// No dispute comes up twice in a term.
pub fn for_meeting(seed: u32, index: Size) -> Dispute {
  var rng = random.new(seed)
  rng.sample(disputes, Round.all.size)[index]
}

expect disputes.size >= Round.all.size
expect disputes.all(dispute => dispute.titles.size == Motion.all.size)
expect disputes.all(dispute => dispute.titles.all(title => title.char_count() <= max_title_width))

const disputes: List<Dispute> = [
  Dispute {
    name: "The Duck Pond",
    story: "The pond has silted up, and the ducks now walk across it. You have long dreamed of a gondola.",
    titles: [
      "Dredge it and buy a gondola",
      "Drain it and plant rhubarb",
      "Fence it and forget it",
      "Declare it a wetland",
      "Pave it for six cars",
      "Rehouse the ducks",
      "Stock it with piranhas",
      "Twin it with Lake Como",
    ],
    if_carried: "The gondola is longer than the pond. You sit in it every Sunday.",
    if_lost: "You put the striped shirt back in the drawer.",
  },
  Dispute {
    name: "The Town Clock",
    story: "The clock has been eleven minutes slow since 1974. You happen to know a man who makes cuckoos.",
    titles: [
      "Install a giant cuckoo",
      "Mend it, cheaply",
      "Move the buses to match",
      "Put up a sundial",
      "Stop it at teatime",
      "Go digital",
      "Adopt our own time zone",
      "Hire a man to shout the hour",
    ],
    if_carried: "The cuckoo can be heard in three parishes. It is eleven minutes slow.",
    if_lost: "The man who makes cuckoos no longer returns your calls.",
  },
  Dispute {
    name: "The Empty Plinth",
    story: "The founder's statue has been found to be of someone else. The plinth needs a new tenant, and you have an aunt.",
    titles: [
      "A bronze of your aunt",
      "Put the wrong man back",
      "A tasteful urn",
      "Something abstract",
      "A beloved local horse",
      "Leave it to the pigeons",
      "A statue of the plinth",
      "A rota of volunteers",
    ],
    if_carried: "Your aunt says that they have got the chin wrong.",
    if_lost: "Your aunt has been to see her solicitor about the will.",
  },
  Dispute {
    name: "The Marrow Affair",
    story: "Last year's prize marrow was found to contain a brick. The show must be reformed, and your marrows are small but shapely.",
    titles: [
      "Judge marrows on charm",
      "X-ray every entry",
      "Ban marrows for a year",
      "Bring in a foreign judge",
      "Give everyone a rosette",
      "Cut them all in half",
      "Open a class for bricks",
      "Call a public inquiry",
    ],
    if_carried: "You come third.",
    if_lost: "You are eating marrow until February.",
  },
  Dispute {
    name: "The Meeting Biscuits",
    story: "The biscuit fund has a surplus of nine pounds, and feelings are running high. You alone like fig rolls.",
    titles: [
      "Fig rolls in perpetuity",
      "Plain digestives, one each",
      "Chocolate, on birthdays",
      "A bowl of fruit",
      "Members bake in turn",
      "Buy a tin that locks",
      "A hot buffet",
      "Meet while fasting",
    ],
    if_carried: "There are always plenty left over. You take them home.",
    if_lost: "You bring your own, and eat them pointedly.",
  },
  Dispute {
    name: "The Roundabout",
    story: "The new roundabout has a bare middle, and the next town has a windmill on theirs. You have sketched a lighthouse.",
    titles: [
      "A working lighthouse",
      "Begonias",
      "A sign for a carpet shop",
      "A slightly larger windmill",
      "Gravel",
      "Bring back the crossroads",
      "A second, inner roundabout",
      "Two goats",
    ],
    if_carried: "The sea is sixty miles away. Not one ship has been lost.",
    if_lost: "You drive the long way round, so as not to see it.",
  },
  Dispute {
    name: "The Phone Box",
    story: "The town has bought its last phone box for a pound. You have always felt that the chair should have an office.",
    titles: [
      "An office for the chair",
      "A very small library",
      "A tomato house",
      "A museum of the phone box",
      "Sell it to an American",
      "A bus shelter for one",
      "A nightclub",
      "Put a telephone in it",
    ],
    if_carried: "You see visitors by appointment, through the glass.",
    if_lost: "You go on doing the paperwork in the car.",
  },
  Dispute {
    name: "The Bandstand",
    story: "The brass band has split over a question of tempo, and the bandstand is silent. You have been learning the bagpipes.",
    titles: [
      "Bagpipes at dawn, weekly",
      "Each band on alternate days",
      "Both bands at once",
      "Let it to a yoga class",
      "Store the grit in it",
      "Play a tape",
      "Stage the whole Ring cycle",
      "A season of mime",
    ],
    if_carried: "Two houses on the green are for sale. You are coming on nicely.",
    if_lost: "You practice in the shed. The shed is not thick enough.",
  },
]
