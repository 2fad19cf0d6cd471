// The four kinds of ship, from the shallowest to the deepest.
import ../rules/ship { Draft }

// A ship comes in `laden`, and goes out `light`. Its length and beam are in cells.
pub table Kind | title: Str       | laden: Draft | light: Draft | tons: Int | length: F32 | beam: F32 {
  barge        | "Sailing barge"  | 300          | 200          | 100       | 3.8         | 1.15
  coaster      | "Coaster"        | 420          | 300          | 300       | 4.8         | 1.35
  freighter    | "Freighter"      | 560          | 400          | 900       | 6           | 1.6
  boxship      | "Container ship" | 720          | 520          | 2500      | 7.4         | 2
}

// The kind that's this many sizes deeper, or the nearest that there is.
pub fn Kind.deeper_by(self, sizes: Int) -> Kind {
  Kind.all[(Int(self) + sizes).clamp(0, Kind.all.size - 1)]
}

const names: List<Text> = [
  "Avocet", "Bittern", "Cambria", "Dunlin", "Edith May", "Fulmar", "Godwit", "Halcyon", "Ironsides",
  "Juniper", "Kittiwake", "Lapwing", "Marigold", "Nautilus", "Osprey", "Petrel", "Quiet Hope",
  "Redshank", "Samphire", "Thalatta", "Undine", "Vigilant", "Whimbrel", "Xylonite", "Yarrow",
  "Zephyr", "Ardent", "Brent", "Curlew", "Dawn Chorus", "Eider", "Fair Isle", "Gannet", "Hesper",
  "Iona", "Jack Snipe", "Knot", "Lady Jean", "Merganser", "Nore Light", "Orinoco", "Pintail",
  "Repertor", "Sanderling", "Turnstone", "Ursa", "Venture", "Wigeon", "Meridian", "Sea Lavender",
  "Shelduck", "Tamarisk", "Good Intent",
]

pub fn name_of(id: Size) -> Str { names[id * 7 % names.size] }

expect Kind.coaster.deeper_by(1) == :freighter and Kind.barge.deeper_by(-1) == :barge
