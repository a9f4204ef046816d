// The five maps, from the easiest to the hardest. Their first years are set by hand.
import json { Json }
import ./country { Country, Site, Track }
import ./geometry { Point }
import ./roads { Place, Road }
import ./year { Year }

pub type Region = vale | fen | downs | moor | marches
Region is Json

const countries: List<Country> = [vale(), fen(), downs(), moor(), marches()]

pub fn Region.country(self) -> read Country { countries[Int(self)] }

pub fn Region.next(self) -> Region? { Region.all.get(Int(self) + 1) }

// These are the true tolls, so package.stet keeps them from the views.
pub fn Region.first_year(self) -> Year {
  match self {
    :vale => Year {
      number: 1,
      tolls: [:share(3, :down), :above(50), :per_batch(1, 12, :full)],
      harvest: 72,
    }
    :fen => Year {
      number: 1,
      tolls: [:flat(9), :per_batch(2, 20, :started), :share(10, :up), :leftovers(15)],
      harvest: 99,
    }
    :downs => Year {
      number: 1,
      tolls: [:per_batch(3, 20, :full), :share(5, :nearest), :flat(6), :heavy(24, 90), :above(75)],
      harvest: 110,
    }
    :moor => Year {
      number: 1,
      tolls: [
        :leftovers(9), :per_batch(1, 15, :started), :share(7, :up), :heavy(20, 100),
        :per_batch(3, 12, :started), :share(8, :nearest),
      ],
      harvest: 116,
    }
    :marches => Year {
      number: 1,
      tolls: [
        :share(6, :up), :per_batch(2, 15, :full), :leftovers(7), :heavy(22, 80), :above(85),
        :per_batch(3, 25, :started), :share(4, :nearest),
      ],
      harvest: 120,
    }
  }
}

// On every map, the villages' names begin with these letters.
const a = Place.village(0)
const b = Place.village(1)
const c = Place.village(2)
const d = Place.village(3)
const e = Place.village(4)
const f = Place.village(5)
const g = Place.village(6)

fn site(name: Str, x: F64, y: F64) -> Site { Site { name, at: Point(x, y) } }

fn high(from: Place, to: Place, bend: F64) -> Track { Track { road: Road { from, to }, bend } }

fn low(from: Place, to: Place, bend: F64) -> Track {
  Track { road: Road { from, to, is_low: true }, bend }
}

fn vale() -> Country {
  Country {
    title: "Shallot Vale",
    farm: Point(90, 310),
    market: Point(870, 310),
    sites: [site("Ashby", 310, 150), site("Bramley", 360, 440), site("Clove", 630, 300)],
    tracks: [
      high(:farm, a, 16), high(:farm, b, -14), high(a, b, -34), high(a, c, -16), high(b, c, -14),
      high(c, :market, 12), low(a, :market, -105), low(b, :market, 105),
    ],
    river: [Point(520, -20), Point(420, 150), Point(520, 330), Point(450, 500), Point(540, 620)],
  }
}

fn fen() -> Country {
  Country {
    title: "Leek Fen",
    farm: Point(85, 330),
    market: Point(875, 290),
    sites: [
      site("Alder", 370, 125), site("Bittern", 310, 335), site("Cress", 620, 270),
      site("Dabwick", 660, 485),
    ],
    tracks: [
      high(:farm, a, -14), high(:farm, b, 10), high(a, b, 22), high(a, c, -12), high(b, c, -12),
      high(b, d, -12), high(c, d, -30), high(c, :market, 12), high(d, :market, 24),
      low(a, :market, -90), low(:farm, d, 95),
    ],
    river: [Point(440, -20), Point(540, 150), Point(430, 320), Point(550, 480), Point(490, 620)],
  }
}

fn downs() -> Country {
  Country {
    title: "Chive Downs",
    farm: Point(85, 280),
    market: Point(875, 370),
    sites: [
      site("Amble", 260, 125), site("Barrow", 260, 460), site("Chalk", 430, 275),
      site("Dewpond", 730, 125), site("Ewell", 660, 350),
    ],
    tracks: [
      high(:farm, a, 12), high(:farm, b, -16), high(a, c, -14), high(b, c, -14), high(a, d, -30),
      high(c, d, -12), high(c, e, -8), high(b, e, 14), high(d, e, 20), high(d, :market, -30),
      high(e, :market, -10), low(b, :market, 110),
    ],
    river: [Point(430, -20), Point(580, 170), Point(540, 340), Point(380, 470), Point(420, 620)],
  }
}

fn moor() -> Country {
  Country {
    title: "Ramson Moor",
    farm: Point(80, 290),
    market: Point(880, 330),
    sites: [
      site("Askrig", 275, 275), site("Brock", 215, 490), site("Cairn", 490, 265),
      site("Dunlin", 450, 490), site("Elder", 710, 130), site("Furze", 720, 450),
    ],
    tracks: [
      high(:farm, a, 10),
      high(:farm, b, 22),
      high(a, b, 18),
      high(a, c, -12),
      high(b, d, 14),
      high(c, d, -26),
      high(c, e, 16),
      high(c, f, -16),
      high(d, f, 16),
      high(e, f, -20),
      high(e, :market, -26),
      high(f, :market, 16),
      low(:farm, e, -115),
    ],
    river: [Point(500, -20), Point(560, 130), Point(670, 280), Point(550, 430), Point(620, 620)],
  }
}

fn marches() -> Country {
  Country {
    title: "Garlic Marches",
    farm: Point(80, 270),
    market: Point(885, 400),
    sites: [
      site("Arden", 240, 115), site("Bailey", 200, 480), site("Corve", 330, 295),
      site("Dore", 510, 110), site("Eyton", 525, 380), site("Frith", 800, 120),
      site("Garth", 705, 295),
    ],
    tracks: [
      high(:farm, a, 12),
      high(:farm, b, 20),
      high(a, c, -22),
      high(b, c, -18),
      high(a, d, -14),
      high(c, d, 14),
      high(c, e, -10),
      high(b, e, 16),
      high(d, f, -16),
      high(d, g, -14),
      high(e, g, 10),
      high(f, g, -16),
      high(f, :market, -34),
      high(g, :market, -10),
      low(e, :market, 50),
      low(b, :market, 112),
    ],
    river: [Point(690, -20), Point(640, 160), Point(420, 290), Point(390, 450), Point(330, 620)],
  }
}
