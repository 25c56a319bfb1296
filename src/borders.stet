// Which realm holds each province.
import ./atlas { Place }
import ./events { Event }

pub type Borders { pub readonly owners: List<Place> } where owners.size == atlas.province_count

// Until the realms are founded, each province belongs to itself.
pub fn Borders.new() -> Borders { Borders { owners: atlas.all_places() } }

// This is the only way to move a border.
pub fn Borders.apply(edit self, event: Event) {
  claim every place in 0..atlas.province_count {
    @owners[place] == match event {
      :founded(realm, lands) if lands.any(land => land == place) => realm
      :border(province, _, to, _) if province == place => to
      else => (old @owners)[place]
    }
  }

  if event is :border(province, _, to, _) { @owners[province] = to }
  if event is :founded(realm, lands) {
    for land in lands { @owners[land] = realm }
  }
}
