// How the report names the parts of a pack.
import ./pack { Pack, ThingId }

pub fn thing(pack: Pack, id: ThingId) -> Text {
  match id.kind {
    :item => id.name
    :unlock => "the unlock \"{id.name}\""
    :quest => "the quest \"{id.name}\""
  }
}
