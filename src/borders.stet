// Which realm holds each province.
import ./atlas { Place }
import ./events { Event }

pub type Borders { pub readonly owners: List<Place> } where owners.size == atlas.province_count

// Until the realms are founded, each province belongs to itself.
pub fn Borders.new() -> Borders { Borders { owners: atlas.all_places() } }

// The realm that the last of these events to name a province gave it to, or else `before`.
pub spec fn holder(place: Place, before: Place, happened: [Event]) -> Place {
  latest = happened.last() else return before
  match latest {
    :founded(realm, lands) if lands.any(land => land == place) => realm
    :border(province, _, to, _) if province == place => to
    else => holder(place, before, happened[..happened.size - 1])
  }
}

pub proof fn holders_follow(place: Place, before: Place, earlier: [Event], later: [Event]) {
  claim holder(place, before, earlier + later)
    == holder(place, holder(place, before, earlier), later)
}

// This is the only way to move a border.
pub fn Borders.apply(edit self, event: Event) {
  claim every place in 0..atlas.province_count {
    @owners[place] == match event {
      :founded(realm, lands) if lands.any(land => land == place) => realm
      :border(province, _, to, _) if province == place => to
      else => (old @owners)[place]
    }
  }

  if event is :border(province, _, to, _) { @owners[province] = to }
  if event is :founded(realm, lands) {
    for land in lands { @owners[land] = realm }
  }
}
