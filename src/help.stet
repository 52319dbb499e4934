// The reply to `help`: the text in help.txt, and then the limits from the table of things.
import ./layout { Thing }

const help_text: Str = embed "help.txt"

pub fn help() -> Text {
  limits = Thing.all.map(thing => "{thing.name} {thing.slides_past}°").join(", ")
  spills = Thing.all.filter_map(thing => "{thing.name} {try thing.spills_past}°").join(", ")
  "{help_text}  Slides past: {limits}\n  Spills past: {spills}, unless it's dry"
}
