// The people who come to the stand, in order. Each of the first few brings one new kind of trouble.
import ./damage { Damage }
import ./order { Order }
import ./ride { Route }

pub data Customer { name: Text, story: Text, order: Order, damage: Damage }

pub const all: List<Customer> = [
  Customer {
    name: "Nell, late for school",
    story: "I didn't crash it. I only leaned it on a wall, quite fast. Now it goes shh, shh, shh on the brake.",
    order: Order {
      fee: 800,
      tolerance: 500,
      route: Route { load: 50, terrain: [:lane, :gravel, :lane, :curb, :lane] },
    },
    damage: Damage { buckle: 3, fiddled: 1 },
  },
  Customer {
    name: "Osei, the mail carrier",
    story: "Eleven years I've steered around that pothole, and today it moved. There's a flat spot you could stand a cup on.",
    order: Order {
      fee: 1200,
      tolerance: 400,
      route: Route { load: 60, terrain: [:lane, :curb, :cobbles, :pothole, :lane] },
    },
    damage: Damage { flat_spot: 4, fiddled: 1, rusted: 1 },
  },
  Customer {
    name: "Marta, the baker",
    story: "The spokes rattle like spoons in a drawer, and I have two sacks of flour to get across the square.",
    order: Order {
      fee: 1600,
      tolerance: 400,
      route: Route { load: 100, terrain: [:lane, :cobbles, :cobbles, :ruts, :cobbles] },
    },
    damage: Damage { buckle: 3, slackness: 2, fiddled: 1, rusted: 2 },
  },
  Customer {
    name: "Finn, who owns a wrench",
    story: "I had a go at it myself. Tighter is better, isn't it? It's started making a pinging noise.",
    order: Order {
      fee: 2000,
      tolerance: 350,
      route: Route { load: 80, terrain: [:lane, :descent, :gravel, :pothole, :curb] },
    },
    damage: Damage { buckle: 2, slackness: -2, fiddled: 7, rusted: 2 },
  },
  Customer {
    name: "Old Tam, from the farm",
    story: "Thirty years in the barn, and the cow only sat on it the once. Some of those spokes won't move for anybody.",
    order: Order {
      fee: 2400,
      tolerance: 300,
      route: Route { load: 75, terrain: [:gravel, :ruts, :ruts, :gravel, :pothole] },
    },
    damage: Damage { buckle: 4, flat_spot: 4, slackness: 1, fiddled: 3, rusted: 5 },
  },
  Customer {
    name: "Ines, leading the race",
    story: "A dog, a ditch, don't ask. I have four minutes on the pack and a mountain to come down. Make it perfect.",
    order: Order {
      fee: 4000,
      tolerance: 200,
      route: Route { load: 70, terrain: [:descent, :cobbles, :descent, :gravel, :descent] },
    },
    damage: Damage { buckle: 5, flat_spot: 3, fiddled: 4, rusted: 2 },
  },
]
