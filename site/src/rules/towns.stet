// The post towns, which give the mail somewhere to go, and the chart its names.
import random { Rng }
import ./chart { Chart }
import ./grid { Square, columns, rows }

const town_count = 6
const least_distance = 7

const beginnings: List<Text> = [
  "Alder", "Bram", "Cinder", "Dun", "Elder", "Fallow", "Gull", "Heather", "Ivy", "Kestrel", "Lark",
  "Marl", "Nether", "Otter", "Plover", "Quill", "Rook", "Sorrel", "Thistle", "Wren",
]

const endings: List<Text> = ["by", "combe", "ford", "gate", "haven", "mere", "stead", "wick"]

pub data Town { name: Text, square: Square }

// Whether a parcel that's dropped over a square could come to this town.
pub fn Town.reaches(self, square: Square) -> Bool {
  // Its reach is its own square and the eight around it.
  claim result == any east in -1..=1 {
    any south in -1..=1 { @square.moved(east, south) == square }
  }

  @square.distance_to(square) <= 1
}

pub fn reaching(towns: [Town], square: Square) -> Town? {
  towns.first_where(town => town.reaches(square))
}

pub fn settle(ground: Chart, edit rng: Rng) -> List<Town> {
  var sites = grid.all_squares().filter(square => is_good_site(ground, square))
  rng.shuffle(edit sites)
  var towns = List<Town>()
  for beginning in rng.sample(beginnings, town_count) {
    square = sites.pop() else break
    towns.push(Town { name: beginning + endings[rng.below(endings.size)], square })
    sites.retain(site => site.distance_to(square) >= least_distance)
  }

  towns
}

// Low, dry land, with room for a name inside the chart's border.
fn is_good_site(ground: Chart, square: Square) -> Bool {
  1 <= ground.height(square) <= 3
    and 2 <= square.column < columns - 2
    and 1 <= square.row < rows - 1
}
