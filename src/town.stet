// The town's streets and buildings.
import random { Rng }
import ./grid { Grid, Slant, Spot }

pub type Tile =
  | street
  | puddle(Slant)
  | wall
  | window(Slant)
  | door
  | floor
  | mat  // where a customer stands
  | counter
  | home
  | tree
  | flowers
  | belfry
  | kennel
  | cuckoo_clock

// What a square does to a gaze that enters it.
pub type Optic = clear | reflecting(Slant) | opaque

pub fn Tile.optic(self) -> Optic {
  match self {
    :street | :door | :floor | :mat | :counter | :home | :flowers => :clear
    :puddle(slant) | :window(slant) => :reflecting(slant)
    :wall | :tree | :belfry | :kennel | :cuckoo_clock => :opaque
  }
}

pub fn Tile.is_street(self) -> Bool { self is :street | :puddle(_) }

pub fn Tile.is_walkable(self) -> Bool { @is_street() or self is :door | :floor | :mat | :home }

// The blocks are staggered, so that their corner windows look down the streets.
const plan = [
  `############################`,
  `#/,,,\##/.........\###/,,,\#`,
  `#=====#/...........\##,,\,,#`,
  `#\,m,/#../##\../#\..##=====#`,
  `###+###..####..###..##\,m,/#`,
  `#/.......\##/..\B/..####+###`,
  `/.........................\#`,
  `#../#####\.................\`,
  `#..#,,\,,#..*.....*../##\..#`,
  `#..#=====#.....oo....####..#`,
  `#..#\,m,,#.....oo....\#K/..#`,
  `#..\##+##/..*.....*........#`,
  `\........................../`,
  `#\......................../#`,
  `###+###\..../#H#\..####+####`,
  `##,m,###....#####..##,,m,\##`,
  `##===###....\###/..##=====##`,
  `##,,,###\........./##,,,,/C#`,
  `############################`,
]

fn tile_for(symbol: u8) -> Tile {
  match symbol {
    '.' => :street
    '#' => :wall
    '/' => :window(:rising)
    '\\' => :window(:falling)
    '+' => :door
    ',' => :floor
    'm' => :mat
    '=' => :counter
    'H' => :home
    '*' => :tree
    'o' => :flowers
    'B' => :belfry
    'K' => :kennel
    'C' => :cuckoo_clock
    else => panic("the plan has an unknown symbol")
  }
}

// The town with no puddles.
pub const dry: Grid<Tile> = Grid.new(spot => tile_for(plan[spot.y][spot.x]))

fn landmark(tile: Tile) -> Spot {
  grid.spots.first_where(spot => dry.at(spot) == tile) else panic("the plan lacks a landmark")
}

pub const home = landmark(:home)
pub const belfry = landmark(:belfry)
pub const kennel = landmark(:kennel)
pub const cuckoo_clock = landmark(:cuckoo_clock)

// The town with this many puddles scattered over its streets.
pub fn after_rain(puddles: Size, edit rng: Rng) -> Grid<Tile> {
  var tiles = dry
  for spot in rng.sample(grid.spots.filter(spot => dry.at(spot) is :street), puddles) {
    tiles.set(spot, :puddle(Slant.all[rng.below(2)]))
  }

  tiles
}
