// The part of an address that holds a made sky. It's JSON, so one that's cut short can't be read.
import codec
import json
import ./design { Design }

// Returns none unless the sky can be played.
pub fn write_link(design: Design) -> Text? {
  claim (result is none) == (design.level() is none)

  // A link opens exactly the sky and name that were shared.
  claim if result is some(link) {
    read_link(link) == design
      and design.level() is some(level)
      and level.title == design.name
      and level.chart == design.chart
  }

  if design.level() is none { return none }
  codec.base64_url(json.encode(design))
}

pub fn read_link(link: Str) -> Design? {
  bytes = try codec.from_base64_exact(link, codec.base64_url_safe)
  json.try_decode<Design>(try bytes.utf8())
}
