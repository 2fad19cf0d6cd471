// The four kinds of ship, from the shallowest to the deepest.
import ../rules/ship { Draft }

// A ship comes in `laden`, and goes out `light`. Its length and beam are in cells.
pub table Kind | title: Str       | laden: Draft | light: Draft | tons: Int | length: F32 | beam: F32 {
  barge        | "Sailing barge"  | 300          | 200          | 100       | 3.8         | 1.15
  coaster      | "Coaster"        | 420          | 300          | 300       | 4.8         | 1.35
  freighter    | "Freighter"      | 560          | 400          | 900       | 6           | 1.6
  boxship      | "Container ship" | 720          | 520          | 2500      | 7.4         | 2
}

// The kind that's this many sizes deeper, or the nearest that there is.
pub fn Kind.deeper_by(self, sizes: Int) -> Kind {
  Kind.all[(Int(self) + sizes).clamp(0, Kind.all.size - 1)]
}

const names: List<Text> = [
  "Avocet", "Bittern", "Cambria", "Dunlin", "Edith May", "Fulmar", "Godwit", "Halcyon", "Ironsides",
  "Juniper", "Kittiwake", "Lapwing", "Marigold", "Nautilus", "Osprey", "Petrel", "Quiet Hope",
  "Redshank", "Samphire", "Thalatta", "Undine", "Vigilant", "Whimbrel", "Xylonite", "Yarrow",
  "Zephyr", "Ardent", "Brent", "Curlew", "Dawn Chorus", "Eider", "Fair Isle", "Gannet", "Hesper",
  "Iona", "Jack Snipe", "Knot", "Lady Jean", "Merganser", "Nore Light", "Orinoco", "Pintail",
  "Repertor", "Sanderling", "Turnstone", "Ursa", "Venture", "Wigeon", "Meridian", "Sea Lavender",
  "Shelduck", "Tamarisk", "Good Intent",
]

// The name that goes with this id, if it's free. Otherwise it looks back through the earlier ids'
// names, so as not to take the next ship's. If all are in use, they come round again with a number.
pub fn free_name(id: Size, in_use: [Text]) -> Text {
  claim not in_use.has(result)

  var tries = 0
  loop {
    (plain, round) = (names[((id - tries) * 7).floor_mod(names.size)], tries / names.size + 1)
    name = if round == 1 { plain } else { "{plain} {round}" }
    if not in_use.has(name) { return name }
    tries += 1
  }
}

expect Kind.coaster.deeper_by(1) == :freighter and Kind.barge.deeper_by(-1) == :barge
expect free_name(0, []) == "Avocet" and free_name(53, ["Avocet"]) == "Venture"
expect free_name(0, names) == "Avocet 2" and free_name(0, names + ["Avocet 2"]) == "Venture 2"
